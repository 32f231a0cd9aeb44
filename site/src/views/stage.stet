// The toy on its table. Its base can be pressed, the dog can be poked, and a drag that doesn't
// press the base turns it round.
import ../drawing/aim
import ../drawing/camera { Camera }
import ../drawing/picture
import ../drawing/works
import ../physics/pokes { Poke }
import ../rules/plate { Press }
import ../state/hand
import ../state/toy
import ./base { Base }
import ./dog { Dog }
import ./pad { give_keys_to_the_plate }
import ../physics/anatomy

const radians_per_pixel = 0.01

// A pointer that strays further than this from where it went down is a drag, in pixels.
const poke_leeway = 6.0

// The piece of the paper that's always in sight, in millimeters.
const scene_top = -124.0
const scene_width = 200.0
const scene_height = 208.0

// A pointer that's down on the picture. `poke` is what lifting it would do, and `owed` is how far
// it has moved to the right without turning the toy.
data Touch { id: Int, from_x: F64, from_y: F64, poke: Poke?, owed: F64 = 0.0 }

fn Touch.has_strayed(self, event: PointerEvent) -> Bool {
  (event.client_x - @from_x).hypot(event.client_y - @from_y) > poke_leeway
}

pub view Stage() {
  // The latest of these turns the toy, until it lifts.
  var touches: List<Touch> = []
  live viewpoint = Camera(hand.turn)

  fn put_down(event: PointerEvent) {
    (x, y) = on_paper(event)
    poke = aim.poke_at(toy.dog, @viewpoint, x, y)
    forget(event.id)
    @touches.push(Touch { id: event.id, from_x: event.client_x, from_y: event.client_y, poke })
  }

  fn put_down_on_base(event: PointerEvent) {
    (x, y) = on_paper_from_base(event)
    if aim.is_dog_on_lid(toy.dog, @viewpoint, x, y) { return }

    // Otherwise the picture would capture the pointer, and the base would never hear it lift.
    event.stop_propagation()
    if event.button == 0 { hand.put_down(event.id, spot_under(event)) }
  }

  fn slide(event: PointerEvent) {
    i = @touches.find_where(it => it.id == event.id) else return
    if @touches[i].has_strayed(event) { @touches[i].poke = none }
    if i == @touches.size - 1 { @touches[i].owed += event.dx }
    if @touches[i].poke is none {
      hand.turn_by(-replace(edit @touches[i].owed, 0.0) * radians_per_pixel)
    }
  }

  fn lift(event: PointerEvent) {
    touch = @touches.first_where(it => it.id == event.id) else return
    if touch.poke is some(poke) and not touch.has_strayed(event) { toy.poke(poke) }
    forget(event.id)
  }

  fn forget(id: Int) { @touches.retain(it => it.id != id) }

  <svg
    id="toy"
    viewBox="{-scene_width / 2.0} {scene_top} {scene_width} {scene_height}"
    role="img"
    aria-label="A collie made of wooden beads"
    // Otherwise the focus would leave the plate, which lets go of any keys that are held.
    on.mousedown.prevent={}
    on.pointerdown={if event.button == 0 { put_down(event) }}
    on.pointermove={slide(event)}
    on.pointerup={
      lift(event)
      if not event.touch { give_keys_to_the_plate() }
    }
    on.pointercancel={forget(event.id)}
  >
    <Table/>
    <g class.sprung={toy.dog.has_just_sprung()}>
      <Base puppet={toy.dog.puppet} figure={toy.dog.figure} camera={@viewpoint}/>
      <Dog layers={picture.layers(toy.dog, @viewpoint)}/>
      for bead in toy.clicks.keys() {
        <path class="click" d={picture.click_marks(toy.dog.figure, bead, @viewpoint)}/>
      }
    </g>
    <path
      id="base"
      d={works.silhouette()}
      on.pointerdown={put_down_on_base(event)}
      on.pointermove={hand.slide(event.id, spot_under(event))}
      on.pointerup={hand.lift(event.id)}
      on.pointercancel={hand.lift(event.id)}
      on.contextmenu.prevent={}
    />
  </svg>
}

view Table() {
  <linearGradient id="tabletop" x2="0" y1="22" y2="110" gradientUnits="userSpaceOnUse">
    <stop offset="0" stop-color="#6d4528"/>
    <stop offset="1" stop-color="#b98450"/>
  </linearGradient>
  <rect x="-600" y="22" width="1200" height="400" fill="url(#tabletop)"/>
  <path class="planks" d="M-600 22h1200M-600 33h1200M-600 48h1200M-600 68h1200M-600 94h1200"/>
}

// The scene is drawn as large as it fits, in the middle of the picture.
fn on_paper(event: PointerEvent) -> (F64, F64) {
  scale = min(event.width / scene_width, event.height / scene_height)
  (right, down) = ((event.x - event.width / 2.0) / scale, (event.y - event.height / 2.0) / scale)
  (right, scene_top + scene_height / 2.0 + down)
}

// The base's own events are measured from the corner of its outline.
fn on_paper_from_base(event: PointerEvent) -> (F64, F64) {
  scale = event.width / (2.0 * anatomy.base_radius)
  (event.x / scale - anatomy.base_radius, event.y / scale - works.lid_depth)
}

// From the side, a press can only pick a point on the line that runs across the plate.
fn spot_under(event: PointerEvent) -> Press {
  across = (2.0 * event.x / event.width - 1.0) * anatomy.base_radius / works.peg_ring
  Press.at(across * hand.turn.cos(), -across * hand.turn.sin())
}
