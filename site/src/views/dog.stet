import ../drawing/carving { Paint }
import ../drawing/picture { Layer, Wood }

// The varnish for each paint. Draw this once, and every picture on the page can use it.
pub view Varnishes() {
  <svg class="varnishes" aria-hidden="true">
    for paint in Paint.all {
      <radialGradient
        id="varnish-{paint.name}"
        class={paint.name}
        cx="0.42"
        cy="0.36"
        r="0.72"
        fx="0.32"
        fy="0.22"
      >
        <stop offset="0.02" class="glint"/>
        <stop offset="0.2" class="lit"/>
        <stop offset="0.58" class="tone"/>
        <stop offset="1" class="shade"/>
      </radialGradient>
    }
  </svg>
}

pub view Dog(layers: [Layer]) {
  for layer in layers {
    <g class.behind-base={layer.is_behind_base}>
      match layer.stuff {
        :wood(wood) => <WoodenPart wood={wood} data-part={layer.id}/>
        :thread(string, path) => <path class="thread string-{string.name}" d={path}/>
      }
    </g>
  }
}

pub view WoodenPart(wood: Wood, ...g) {
  <g class={wood.paint.name} ...>
    <path class="outline" d={wood.outline}/>
    if not wood.rim.is_empty() {
      <path class="rim" d={wood.rim}/>
      <path class="hole" d={wood.hole}/>
    }
  </g>
}
