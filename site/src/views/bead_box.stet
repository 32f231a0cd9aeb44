// Where beads are swapped: pick a shape, and then the beads that should have it.
import ../drawing/camera { Camera }
import ../drawing/carving { Paint, Part, paint_of }
import ../drawing/lathe { Turning }
import ../drawing/picture { Wood }
import ../physics/geometry { forward }
import ../rules/beads { Limb, Shape, head }
import ../state/workshop
import ./dog { WoodenPart }

var chosen = Shape.drum

pub view BeadBox() {
  <p class="muted">
    "Pick a shape, and then the beads to swap. Narrow rims flop at a touch, and wide ones hold out."
  </p>
  <div class="shapes" role="group" aria-label="Shape">
    for shape in Shape.all {
      <button class="plain tile" aria-pressed={@chosen == shape} on.click={@chosen = shape}>
        <LooseBead shape={shape} paint={:sable}/>
        {shape.label}
      </button>
    }
  </div>
  <div>
    for limb in Limb.all { <Strand limb={limb}/> }
  </div>
}

view Strand(limb: Limb) {
  <div class="strand string-{limb.name}">
    <span>{limb.label}</span>
    <div class="beads">
      for bead in limb.first..=limb.last {
        if bead == head { continue }
        shape = workshop.design.shapes[bead]
        <button
          class="plain"
          aria-label="{limb.label}, bead {bead - limb.first + 1}: {shape.name}"
          on.click={workshop.swap(bead, @chosen)}
        >
          <LooseBead shape={shape} paint={paint_of(bead)}/>
        </button>
      }
    </div>
    <button
      class="small ghost"
      aria-label="{limb.label}: swap all"
      on.click={workshop.swap_all(limb, @chosen)}
    >
      "Swap all"
    </button>
  </div>
}

view LooseBead(shape: Shape, paint: Paint) {
  turning = Turning {
    foot: forward * -5.0,
    crown: forward * 5.0,
    radius: 5.6,
    profile: :bead(shape),
  }

  <svg viewBox="-7 -6.5 14 13" aria-hidden="true">
    <WoodenPart wood={Wood(Part { turning, paint }, Camera(0.35))}/>
  </svg>
}
