// Watches the dog, and says which faint it's doing. It goes by the pose, so any way of getting
// there counts. Heights are in millimeters, and a standing dog's hips are at 45.
import ../physics/geometry { forward, rightward, up }
import ../physics/motion { Motion, steps_per_second }
import ../rules/beads { Limb, head, legs }
import ../rules/length { mm }
import ./faint { Faint }

// A pose has to last this long, so that it doesn't count when the dog is only falling through it.
const steps_to_hold = steps_per_second * 2 / 5

// A bow from the edge of the base, which is seldom right under the nose, gives each foreleg this.
const folding_slack = 12 * mm

const wag_stroke = 10.0
const strokes_in_a_wag = 5
const steps_between_strokes = steps_per_second * 2 / 3

pub type Spotter {
  pose: Faint? = none,
  steps_in_pose: Int = 0,
  // The furthest that the tip of the tail has got in this stroke, and 1 or -1 for up or down.
  tail_height: F64 = 0.0,
  tail_way: F64 = 1.0,
  strokes: Int = 0,
  steps_in_stroke: Int = 0,
  steps_upright: Int = steps_to_hold,
}

pub fn Spotter.new() -> Spotter { Spotter {} }

// Call this after every step.
pub fn Spotter.watch(edit self, dog: Motion) {
  pose = pose_of(dog)
  @steps_in_pose = if pose == @pose { @steps_in_pose + 1 } else { 0 }
  @pose = pose
  @watch_tail(dog)
}

pub fn Spotter.faint(self) -> Faint? {
  if @strokes >= strokes_in_a_wag { return :wag }
  if @steps_in_pose >= steps_to_hold { @pose } else { none }
}

fn Spotter.watch_tail(edit self, dog: Motion) {
  height = dog.figure.crown(Limb.tail.last).y
  progress = (height - @tail_height) * @tail_way
  if progress > 0.0 { @tail_height = height }
  if progress < -wag_stroke {
    @tail_way = -@tail_way
    @strokes += 1
    @steps_in_stroke = 0
  }

  @steps_in_stroke += 1
  @steps_upright = if dog.figure.body.at.y < 42.0 { 0 } else { @steps_upright + 1 }

  // The tail whips about when the dog springs up, and that's no wag.
  if @steps_in_stroke > steps_between_strokes or @steps_upright < steps_to_hold { @strokes = 0 }
}

fn pose_of(dog: Motion) -> Faint? {
  hips = legs.map(leg => dog.figure.hip(leg).y)
  (shoulders, rump) = ((hips[0] + hips[1]) / 2.0, (hips[2] + hips[3]) / 2.0)
  roll = dog.figure.body.turn.rotate(rightward).y.abs()

  if roll > 0.8 and dog.figure.face().at.y < 15.0 { return :keel }
  if shoulders < 27.0 and rump < 27.0 { return :heap }
  if roll > 0.5 { return :tipsy }
  if shoulders > 42.0 and rump > 42.0 { return standing_pose(dog) }
  if shoulders < 18.0 and rump > 42.0 {
    return if dog.puppet.slack(:neck) == 0 { :scent } else { :bow }
  }

  if shoulders > 42.0 and rump < 22.0 { return sitting_pose(dog) }
  if shoulders > 18.0 and rump > 18.0 { :weak_knees } else { none }
}

fn standing_pose(dog: Motion) -> Faint? {
  loose_legs = legs.count(leg => dog.puppet.rig.leg_slack(leg, dog.puppet.plate) > folding_slack)
  if loose_legs >= 2 { return :mule }
  if dog.figure.face().turn.rotate(forward).y > -0.45 { return none }
  if dog.figure.crown(Limb.tail.last).y < 35.0 { :hangdog } else { :nod }
}

fn sitting_pose(dog: Motion) -> Faint? {
  neck = dog.figure.beads[head].turn.rotate(up)
  if neck.y < 0.0 and neck.x < 0.0 { return :swoon }
  if dog.figure.face().turn.rotate(forward).y > 0.3 { :howl } else { none }
}
