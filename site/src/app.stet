import ./drawing/camera { Camera }
import ./drawing/picture
import ./physics/motion { Motion }
import ./rules/rig { classic }
import ./views/base { Base }
import ./views/dog { Dog, Varnishes }

view Page() {
  standing = Motion(classic)
  viewpoint = Camera(camera.first_turn)

  <main>
    <Varnishes/>
    <h1>"The Collapsing Collie"</h1>
    <svg
      id="toy"
      viewBox="-120 -130 240 210"
      width="800"
      role="img"
      aria-label="A collie made of wooden beads"
    >
      <Base puppet={standing.puppet} figure={standing.figure} camera={viewpoint}/>
      <Dog layers={picture.layers(standing.puppet, standing.figure, viewpoint)}/>
    </svg>
  </main>
}
