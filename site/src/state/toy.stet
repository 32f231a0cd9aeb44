// The toy on the table, which moves until it has settled.
import ../physics/clatter { Clatter }
import ../physics/motion { Motion, steps_per_second }
import ../rules/beads { Bead }
import ../rules/plate { Plate }
import ./hand
import ./sound
import ./workshop

const step_ms = 1000.0 / F64(steps_per_second)

// After a longer wait for a frame, the toy slows down rather than fall further behind.
const longest_frame_ms = 34.0

const click_shown_ms = 100.0

pub var dog = Motion(workshop.design)
var clatter = Clatter()

// The beads that have just clicked into their seats, and when.
pub var clicks = Map<Bead, F64>()

pub live rig = workshop.design
pub live press = hand.press

live goal = @press?.plate() else Plate {}

// A dog is rethreaded standing up. If the plate is being pressed, it then falls afresh.
task rethread {
  restart on @rig

  @dog = Motion(@rig)
  @clatter = Clatter()
  @clicks = Map()
}

task move {
  run while @dog.puppet.plate != @goal or not @dog.is_settled()

  var last_frame = await Window.next_frame()
  var owed = step_ms / 2.0
  loop {
    now = await Window.next_frame()
    owed += min(now - last_frame, longest_frame_ms)
    last_frame = now
    while owed >= step_ms {
      owed -= step_ms
      @dog.step(@goal)
    }

    make_noises(now)
  }
}

fn make_noises(now: F64) {
  noises = @clatter.listen(@dog)
  sound.play(noises)
  @clicks.retain((_, time) => now - time < click_shown_ms)
  for noise in noises {
    if noise is :seated(bead) { @clicks[bead] = now }
  }

  if @dog.is_settled() { @clicks = Map() }
}
