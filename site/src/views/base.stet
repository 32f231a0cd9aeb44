import ../drawing/camera { Camera, rise }
import ../drawing/picture
import ../drawing/works { band, foot_thickness, lid_depth, lid_thickness }
import ../physics/anatomy { base_height, base_radius }
import ../physics/figure { Figure }
import ../rules/beads { Limb }
import ../rules/puppet { Puppet }

const foot_top = base_height - foot_thickness
const window = band(lid_thickness + 1.0, foot_top - 1.0, reach: 44.0)

pub view Base(puppet: Puppet, figure: Figure, camera: Camera) {
  <linearGradient id="roundness">
    <stop offset="0" stop-opacity="0.35"/>
    <stop offset="0.09" stop-color="white" stop-opacity="0.22"/>
    <stop offset="0.3" stop-color="white" stop-opacity="0.1"/>
    <stop offset="0.6" stop-opacity="0"/>
    <stop offset="1" stop-opacity="0.42"/>
  </linearGradient>
  <clipPath id="around-base">
    <path clip-rule="evenodd" d="M-300 -300H300V300H-300Z{works.silhouette()}"/>
  </clipPath>
  <clipPath id="lid"><ellipse rx={base_radius} ry={lid_depth}/></clipPath>

  <ellipse
    class="shadow"
    cx="5"
    cy={base_height * rise + 2.0}
    rx={base_radius + 7.0}
    ry={lid_depth + 2.0}
  />
  <path class="inside" d={band(0.0, foot_top, reach: 50.0)}/>
  <Works puppet={puppet} camera={camera}/>

  <path class="wall" d={band(0.0, base_height) + window}/>
  <path class="trim" d={band(0.0, lid_thickness) + band(foot_top, base_height)}/>
  <path class="spots" d={works.spots(camera)}/>
  <path fill="url(#roundness)" fill-rule="evenodd" d={band(0.0, base_height) + window}/>

  <ellipse class="lid" rx={base_radius} ry={lid_depth}/>
  <ellipse class="lawn" rx={base_radius * 0.94} ry={lid_depth * 0.92}/>
  <path class="shadow" clip-path="url(#lid)" d={picture.shadow(figure, camera)}/>
}

view Works(puppet: Puppet, camera: Camera) {
  <path class="plate-edge" d={works.plate_outline(puppet.plate, camera, below: 2.5)}/>
  <path class="plate" d={works.plate_outline(puppet.plate, camera)}/>
  <path class="spring" d={works.spring(puppet.plate, camera)}/>
  for string in Limb.all {
    <g class="string-{string.name}">
      <path class="string" d={works.lower_string(puppet, string, camera)}/>
      <path class="knot" d={camera.line([works.knot(puppet, string)]) + "h0"}/>
    </g>
  }
}
