// What the person's hand is doing with the toy.
import ../drawing/camera { first_turn }
import ../rules/plate { Percent, Press }
import ./sound

// The keys that press the plate. Several at once press between their places.
table Key | code: Str    | forward: F64 | rightward: F64 {
  space   | " "          | 0.0          | 0.0
  right   | "ArrowRight" | 1.5          | 0.0
  left    | "ArrowLeft"  | -1.5         | 0.0
  down    | "ArrowDown"  | 0.0          | 1.5
  up      | "ArrowUp"    | 0.0          | -1.5
}

data Pointer { id: Int, at: Press }

// The pointers that are on the plate. The latest one presses it, until it lifts.
var pointers: List<Pointer> = []
var keys: List<Key> = []
var spot: Press? = none
var has_just_begun = false

pub var force: Percent = 100

// While the latch is on, the plate stays where it was last pressed.
pub var is_latched = false

// How far the toy is turned, in radians.
pub var turn = first_turn

pub live press: Press? = @spot.map(it => Press { ..it, force: @force })

pub fn put_down(id: Int, at: Press) {
  sound.allow()
  @pointers.retain(it => it.id != id)
  @pointers.push(Pointer { id, at })
  follow()
  linger()
}

// A tap on a trackpad is over within a frame, so every press is made to last long enough to show.
action linger() {
  restart if running

  @has_just_begun = true
  await sleep(90ms)
  @has_just_begun = false
  ease_off()
}

pub fn slide(id: Int, to: Press) {
  i = @pointers.find_where(it => it.id == id) else return
  @pointers[i].at = to
  follow()
}

pub fn lift(id: Int) {
  i = @pointers.find_where(it => it.id == id) else return
  _ = @pointers.remove(i)
  follow()
}

pub fn key_down(event: KeyEvent) {
  key = Key.all.first_where(it => it.code == event.key) else return
  if event.alt or event.ctrl or event.meta { return }
  event.prevent_default()
  if @keys.has(key) { return }
  @keys.push(key)
  linger()
  follow()
}

pub fn key_up(event: KeyEvent) {
  @keys.retain(key => key.code != event.key)
  ease_off()
}

// Two keys never come up together, and the latch should keep the place between them.
fn ease_off() {
  if not @is_latched { follow() }
}

pub fn drop_keys() {
  @keys = []
  follow()
}

// Presses the plate wherever it's being held.
fn follow() {
  if @pointers.last() is some(pointer) {
    @spot = pointer.at
  } else if not @keys.is_empty() {
    count = F64(@keys.size)
    @spot = Press.at(@keys.sum(key => key.forward) / count, @keys.sum(key => key.rightward) / count)
  } else if not @is_latched and not @has_just_begun {
    @spot = none
  }
}

// Takes the hand off the plate, even if it's latched.
pub fn let_go() {
  @pointers = []
  @keys = []
  @spot = none
}

pub fn set_force(percent: Percent) { @force = percent }

pub fn set_latch(is_on: Bool) {
  @is_latched = is_on
  follow()
}

pub fn turn_by(angle: F64) { @turn += angle }

// A release in another window is never reported.
task let_go_on_leaving {
  loop {
    await Window.wait_for(["blur"])
    @pointers = []
    drop_keys()
  }
}
