// The toy on the table, which moves until it has settled.
import ../faints/spotter { Spotter }
import ../physics/clatter { Clatter }
import ../physics/motion { Motion, steps_per_second }
import ../physics/pokes { Poke }
import ../rules/beads { Bead }
import ../rules/plate { Plate, Press }
import ../tricks/recording { Take }
import ../tricks/show { Show }
import ./driver { Driver, Next }
import ./hand
import ./repertoire
import ./shelf
import ./sound
import ./workshop

const step_ms = 1000.0 / F64(steps_per_second)

// After a longer wait for a frame, the toy slows down rather than fall further behind.
const longest_frame_ms = 34.0

const click_shown_ms = 100.0

pub var dog = fresh_dog()
var clatter = Clatter()

// The beads that have just clicked into their seats, and when.
pub var clicks = Map<Bead, F64>()

var spotter = Spotter()

pub var driver = Driver.hand

pub live faint = @spotter.faint()
pub live rig = @driver.show()?.rig() else workshop.design
pub live press = @driver.press(hand.press)
pub live can_be_poked = @driver.allows_pokes()

live goal = Plate.under(@press)

// Your own dog as it is when the page opens, standing over a plate at rest.
fn fresh_dog() -> Motion { Motion(workshop.design) }

pub fn play(show: Show) {
  end_take()
  get_up(:to_play(show))
}

// Returns false if the shelf is full.
pub fn record() -> Bool {
  end_take()
  if not shelf.check_room() { return false }
  get_up(:to_record)
  if is_plate_home() { @driver = :ready_to_record }
  true
}

fn get_up(take next: Next) {
  end_show(:replaced)
  hand.let_go()
  @spotter = Spotter()
  @driver = :getting_up(next)
}

// Keeps the take, if it has had a press.
pub fn end_take() {
  if not @driver.is_in_a_take() { return }
  if replace(edit @driver, :hand) is :recording(ended) {
    shelf.keep_take(ended.rig, ended.thumbs, ended.picture)
  }
}

type Ending = finished | replaced | pressed | dog_changed

// Every show ends here, and mustn't leave the dog where the hand could earn a faint from it.
fn end_show(ending: Ending) {
  if @driver.show() is none { return }
  @driver = :hand
  match ending {
    // The dog is already up, or will be before the hand can press.
    :finished | :replaced => {}
    // Even the slack that the show had given could help this press, so the plate goes home too.
    :pressed => @dog = fresh_dog()
    :dog_changed => @dog.rethread(workshop.design)
  }
}

pub fn poke(aimed: Poke) {
  // It saves nothing, so your dog and Undo stay as they are, and it doesn't rethread the toy.
  claim never uses Storage.set
  claim never uses Motion.rethread

  if not @can_be_poked { return }
  @dog.poke(aimed)
  sound.play_poke()
}

fn is_plate_home() -> Bool { @dog.puppet.plate == Plate {} }

task give_way_to_the_hand {
  run while hand.press is not none

  end_show(:pressed)
}

task give_way_to_the_workshop {
  restart on workshop.design

  end_show(:dog_changed)
  end_take()
}

task keep_take_on_leaving {
  loop {
    await Window.wait_for(["pagehide"])
    end_take()
  }
}

// A dog is rethreaded standing up. If the plate is being pressed, it then falls afresh.
task rethread {
  restart on @rig

  @dog.rethread(@rig)
  @spotter = Spotter()
  @clatter = Clatter()
  @clicks = Map()
}

task move {
  // A show or a take is timed in steps, so it needs them even when the dog is still.
  run while @driver is not :hand or not @dog.is_resting(@goal)

  var last_frame = await Window.next_frame()
  var owed = step_ms / 2.0
  loop {
    now = await Window.next_frame()
    owed += min(now - last_frame, longest_frame_ms)
    last_frame = now
    while owed >= step_ms {
      owed -= step_ms
      step()
    }

    make_noises(now)
  }
}

// The same press gives another faint from another pose, so a take and a show both begin with a dog
// that's standing still.
fn step() {
  if @driver is :ready_to_record and @press is not none {
    @dog.stand_still()
    @driver = :recording(Take(@dog))
  }

  thumb = @press
  @dog.follow(thumb)
  match edit @driver {
    :hand | :ready_to_record => spot_faints()
    :getting_up(next) => if is_plate_home() { begin(next) }
    :playing(show, steps_played) => {
      steps_played += 1
      if steps_played > show.steps() and is_plate_home() { end_show(:finished) }
    }
    :recording(rolling) => {
      rolling.note(thumb, @dog)
      if rolling.is_full() { end_take() }
      spot_faints()
    }
  }
}

fn begin(take next: Next) {
  match next {
    :to_play(show) => {
      @dog.stand_still()
      @driver = :playing(show, 0)
    }
    :to_record => @driver = :ready_to_record
  }
}

fn spot_faints() {
  @spotter.watch(@dog)
  if @faint is some(faint) { repertoire.add(faint) }
}

fn make_noises(now: F64) {
  noises = @clatter.listen(@dog)
  sound.play(noises)
  @clicks.retain((_, time) => now - time < click_shown_ms)
  for noise in noises {
    if noise is :seated(bead) { @clicks[bead] = now }
  }

  if @dog.is_settled() { @clicks = Map() }
}
