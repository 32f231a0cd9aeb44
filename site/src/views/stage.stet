// The toy on its table. Its base can be pressed, the dog can be poked, and a drag that doesn't
// press the base turns it round.
import ../drawing/aim
import ../drawing/camera { Camera, rise }
import ../drawing/picture
import ../drawing/works { lid_depth }
import ../physics/anatomy { base_height, base_radius }
import ../physics/pokes { Poke }
import ../rules/plate { Press }
import ../state/hand
import ../state/toy
import ./base { Base }
import ./dog { Dog }
import ./pad { give_keys_to_the_plate }

const radians_per_pixel = 0.01

// A pointer that strays further than this from where it went down is a drag, in pixels.
const poke_leeway = 6.0

// A piece of the paper, in millimeters. It reaches as far to the left of the lid's middle as to the
// right.
data Extent { top: F64, width: F64, height: F64 }

// This much is always in sight.
const scene = Extent { top: -124.0, width: 200.0, height: 208.0 }

const base_outline = Extent {
  top: -lid_depth,
  width: 2.0 * base_radius,
  height: base_height * rise + 2.0 * lid_depth,
}

// A pointer that's down on the picture. `poke` is what lifting it would do, and `owed` is how far
// it has moved to the right without turning the toy.
data Touch { id: Int, from_x: F64, from_y: F64, poke: Poke?, owed: F64 = 0.0 }

fn Touch.has_strayed(self, event: PointerEvent) -> Bool {
  (event.client_x - @from_x).hypot(event.client_y - @from_y) > poke_leeway
}

pub view Stage() {
  // The latest of these turns the toy, until it lifts.
  var touches: List<Touch> = []
  live viewpoint = Camera(hand.turn)

  // The base hears of a pointer before the picture does. If it's on a part of the dog that lies on
  // the lid, the base hands it on to the picture, with the poke that it has found.
  var handed_on: Poke? = none

  fn put_down_on_base(event: PointerEvent) {
    (x, y) = on_paper(event, base_outline)
    @handed_on = aim.poke_on_lid(toy.dog, @viewpoint, x, y)
    if @handed_on is none {
      // Otherwise the picture would capture the pointer, and the base would never hear it lift.
      event.stop_propagation()
      if event.button == 0 { hand.put_down(event.id, spot_under(event)) }
    }
  }

  fn put_down_on_picture(event: PointerEvent) {
    found = @handed_on.take()
    if event.button != 0 { return }
    (x, y) = on_paper(event, scene)
    poke = found else aim.poke_at(toy.dog, @viewpoint, x, y)
    forget(event.id)
    @touches.push(Touch { id: event.id, from_x: event.client_x, from_y: event.client_y, poke })
  }

  fn slide(event: PointerEvent) {
    i = @touches.find_where(it => it.id == event.id) else return
    if @touches[i].has_strayed(event) { @touches[i].poke = none }
    if i == @touches.size - 1 { @touches[i].owed += event.dx }
    if @touches[i].poke is none {
      hand.turn_by(-replace(edit @touches[i].owed, 0.0) * radians_per_pixel)
    }
  }

  fn lift(event: PointerEvent) {
    touch = @touches.first_where(it => it.id == event.id) else return
    if touch.poke is some(poke) and not touch.has_strayed(event) { toy.poke(poke) }
    forget(event.id)
  }

  fn forget(id: Int) { @touches.retain(it => it.id != id) }

  <svg
    id="toy"
    viewBox="{-scene.width / 2.0} {scene.top} {scene.width} {scene.height}"
    role="img"
    aria-label="A collie made of wooden beads"
    // Otherwise the focus would leave the plate, which lets go of any keys that are held.
    on.mousedown.prevent={}
    on.pointerdown={put_down_on_picture(event)}
    on.pointermove={slide(event)}
    on.pointerup={
      lift(event)
      if not event.touch { give_keys_to_the_plate() }
    }
    on.pointercancel={forget(event.id)}
  >
    <Table/>
    <g class.sprung={toy.dog.has_just_sprung()}>
      <Base puppet={toy.dog.puppet} figure={toy.dog.figure} camera={@viewpoint}/>
      <Dog layers={picture.layers(toy.dog, @viewpoint)}/>
      for bead in toy.clicks.keys() {
        <path class="click" d={picture.click_marks(toy.dog.figure, bead, @viewpoint)}/>
      }
    </g>
    <path
      id="base"
      d={works.silhouette()}
      on.pointerdown={put_down_on_base(event)}
      on.pointermove={hand.slide(event.id, spot_under(event))}
      on.pointerup={hand.lift(event.id)}
      on.pointercancel={hand.lift(event.id)}
      on.contextmenu.prevent={}
    />
  </svg>
}

view Table() {
  <linearGradient id="tabletop" x2="0" y1="22" y2="110" gradientUnits="userSpaceOnUse">
    <stop offset="0" stop-color="#6d4528"/>
    <stop offset="1" stop-color="#b98450"/>
  </linearGradient>
  <rect x="-600" y="22" width="1200" height="400" fill="url(#tabletop)"/>
  <path class="planks" d="M-600 22h1200M-600 33h1200M-600 48h1200M-600 68h1200M-600 94h1200"/>
}

// Where a pointer is, in millimeters from the middle of the lid. The element that heard it shows
// this piece of the paper in its middle, as large as it fits.
fn on_paper(event: PointerEvent, shown: Extent) -> (F64, F64) {
  scale = min(event.width / shown.width, event.height / shown.height)
  (right, down) = ((event.x - event.width / 2.0) / scale, (event.y - event.height / 2.0) / scale)
  (right, shown.top + shown.height / 2.0 + down)
}

// From the side, a press can only pick a point on the line that runs across the plate.
fn spot_under(event: PointerEvent) -> Press {
  across = on_paper(event, base_outline).0 / works.peg_ring
  Press.at(across * hand.turn.cos(), -across * hand.turn.sin())
}
