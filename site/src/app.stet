import ./drawing/camera { Camera }
import ./drawing/carving
import ./drawing/picture
import ./physics/anatomy
import ./physics/figure { Figure }
import ./rules/plate { Plate }
import ./rules/puppet { Puppet, seated }
import ./rules/rig { classic }
import ./views/dog { Dog, Varnishes }

view Page() {
  standing = Figure(Puppet(classic, Plate {}, seated), anatomy.standing_body)

  <main>
    <Varnishes/>
    <h1>"The Collapsing Collie"</h1>
    <svg id="toy" viewBox="-110 -140 220 160" role="img" aria-label="A collie made of wooden beads">
      <Dog layers={picture.layers(carving.carve(standing, classic), Camera(camera.first_turn))}/>
    </svg>
  </main>
}
