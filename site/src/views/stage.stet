// The toy on its table. Its base can be pressed, and a drag anywhere else turns it round.
import ../drawing/camera { Camera }
import ../drawing/picture
import ../drawing/works
import ../rules/plate { Press }
import ../state/hand
import ../state/toy
import ./base { Base }
import ./dog { Dog }
import ./pad { give_keys_to_the_plate }
import ../physics/anatomy

const radians_per_pixel = 0.01

pub view Stage() {
  // The pointers that are dragging the picture. The latest one turns the toy, until it lifts.
  var dragging: List<Int> = []
  live viewpoint = Camera(hand.turn)

  <svg
    id="toy"
    viewBox="-100 -124 200 208"
    role="img"
    aria-label="A collie made of wooden beads"
    // Otherwise the focus would leave the plate, which lets go of any keys that are held.
    on.mousedown.prevent={}
    on.pointerdown={if event.button == 0 { @dragging.push(event.id) }}
    on.pointermove={if @dragging.last() == event.id { hand.turn_by(-event.dx * radians_per_pixel) }}
    on.pointerup={
      @dragging.retain(id => id != event.id)
      if not event.touch { give_keys_to_the_plate() }
    }
    on.pointercancel={@dragging.retain(id => id != event.id)}
  >
    <Table/>
    <g class.sprung={toy.dog.has_just_sprung()}>
      <Base puppet={toy.dog.puppet} figure={toy.dog.figure} camera={@viewpoint}/>
      <Dog layers={picture.layers(toy.dog, @viewpoint)}/>
      for bead in toy.clicks.keys() {
        <path class="click" d={picture.click_marks(toy.dog.figure, bead, @viewpoint)}/>
      }
    </g>
    <path
      id="base"
      d={works.silhouette()}
      on.pointerdown={
        // Otherwise the picture would capture the pointer, and the base would never hear it lift.
        event.stop_propagation()
        if event.button == 0 { hand.put_down(event.id, spot_under(event)) }
      }
      on.pointermove={hand.slide(event.id, spot_under(event))}
      on.pointerup={hand.lift(event.id)}
      on.pointercancel={hand.lift(event.id)}
      on.contextmenu.prevent={}
    />
  </svg>
}

view Table() {
  <linearGradient id="tabletop" x2="0" y1="22" y2="110" gradientUnits="userSpaceOnUse">
    <stop offset="0" stop-color="#6d4528"/>
    <stop offset="1" stop-color="#b98450"/>
  </linearGradient>
  <rect x="-600" y="22" width="1200" height="400" fill="url(#tabletop)"/>
  <path class="planks" d="M-600 22h1200M-600 33h1200M-600 48h1200M-600 68h1200M-600 94h1200"/>
}

// From the side, a press can only pick a point on the line that runs across the plate.
fn spot_under(event: PointerEvent) -> Press {
  across = (2.0 * event.x / event.width - 1.0) * anatomy.base_radius / works.peg_ring
  Press.at(across * hand.turn.cos(), -across * hand.turn.sin())
}
