// The toy on the table, which moves until it has settled.
import ../faints/spotter { Spotter }
import ../physics/clatter { Clatter }
import ../physics/motion { Motion, steps_per_second }
import ../physics/pokes { Poke }
import ../rules/beads { Bead }
import ../rules/plate { Plate, Press }
import ../tricks/show { Show }
import ./hand
import ./recorder
import ./repertoire
import ./shelf
import ./sound
import ./workshop

const step_ms = 1000.0 / F64(steps_per_second)

// After a longer wait for a frame, the toy slows down rather than fall further behind.
const longest_frame_ms = 34.0

const click_shown_ms = 100.0

pub var dog = first_dog()
var clatter = Clatter()

// The beads that have just clicked into their seats, and when.
pub var clicks = Map<Bead, F64>()

var spotter = Spotter()

// The faint or the trick that the page is showing off.
pub var demonstration: Show? = none

// How many steps into it we are, or none while the dog is still getting up from its last faint.
var steps_shown: Int? = none

pub live faint = @spotter.faint()
pub live rig = @demonstration?.rig() else workshop.design

pub live press: Press? = match (@demonstration, @steps_shown) {
  (none, _) if recorder.phase != :getting_up => hand.press
  (some(shown), some(steps)) if steps < shown.steps() => shown.press(steps)
  else => none
}

// A trick has no pokes in it, so one in its take or its playing would make the two differ.
pub live can_be_poked = recorder.phase != :rolling and @demonstration is not some(:trick(_))

live goal = Plate.under(@press)

// This is only for when the page opens, since its plate is at rest.
fn first_dog() -> Motion { Motion(workshop.design) }

pub fn demonstrate(shown: Show) {
  recorder.stop()
  hand.let_go()
  @demonstration = shown
  @steps_shown = none
  @spotter = Spotter()
}

// Returns false if the shelf is full.
pub fn record() -> Bool {
  recorder.stop()
  if not shelf.check_room() { return false }
  hand.let_go()
  @demonstration = none
  @spotter = Spotter()
  if is_plate_home() { recorder.get_ready() } else { recorder.arm() }
  true
}

pub fn poke(aimed: Poke) {
  // It saves nothing, so your dog and Undo stay as they are, and it doesn't rethread the toy.
  claim never uses Storage.set
  claim never uses Motion.rethread

  if not @can_be_poked { return }
  @dog.poke(aimed)
  sound.play_poke()
}

fn is_plate_home() -> Bool { @dog.puppet.plate == Plate {} }

task give_way_to_the_hand {
  run while hand.press is not none

  if @demonstration is not none { start_afresh() }
}

// A press could earn a faint from a demonstration's pose, or just from the slack that it had given,
// so it finds the toy as it is when the page opens.
fn start_afresh() {
  @demonstration = none
  @dog = Motion(workshop.design)
}

task give_way_to_the_workshop {
  restart on workshop.design

  // If the dog stayed as a demonstration had left it, a tap would be enough to earn that faint.
  if @demonstration is not none { @dog.rethread(workshop.design) }
  @demonstration = none
  recorder.stop()
}

// A dog is rethreaded standing up. If the plate is being pressed, it then falls afresh.
task rethread {
  restart on @rig

  @dog.rethread(@rig)
  @spotter = Spotter()
  @clatter = Clatter()
  @clicks = Map()
}

task move {
  // A demonstration or a take is timed in steps, so it needs them even when the dog is still.
  run while @demonstration is not none or recorder.phase != :off or not @dog.is_resting(@goal)

  var last_frame = await Window.next_frame()
  var owed = step_ms / 2.0
  loop {
    now = await Window.next_frame()
    owed += min(now - last_frame, longest_frame_ms)
    last_frame = now
    while owed >= step_ms {
      owed -= step_ms
      step()
    }

    make_noises(now)
  }
}

fn step() {
  if recorder.phase == :ready and @press is not none {
    // A take begins from the same still dog that it will be played back from.
    @dog.rethread(@rig)
    recorder.begin(@dog)
  }

  @dog.follow(@press)
  if @demonstration is some(shown) {
    follow_demonstration(shown.steps())
  } else if recorder.phase == :getting_up {
    if is_plate_home() { recorder.get_ready() }
  } else {
    recorder.note(@press, @dog)
    @spotter.watch(@dog)
    if @faint is some(faint) { repertoire.add(faint) }
  }
}

fn follow_demonstration(steps_of_pressing: Int) {
  if @steps_shown is some(steps) {
    @steps_shown = steps + 1
    if steps >= steps_of_pressing and is_plate_home() { @demonstration = none }
  } else if is_plate_home() {
    // The same press gives another faint from another pose, so this begins with a still dog.
    @dog.rethread(@rig)
    @steps_shown = 0
  }
}

fn make_noises(now: F64) {
  noises = @clatter.listen(@dog)
  sound.play(noises)
  @clicks.retain((_, time) => now - time < click_shown_ms)
  for noise in noises {
    if noise is :seated(bead) { @clicks[bead] = now }
  }

  if @dog.is_settled() { @clicks = Map() }
}
