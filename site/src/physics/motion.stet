// The moving dog. At each step, every part would like to carry on as it was going and fall a
// little. The solver finds the nearest move that the toy can make, and the rules have the last
// word.
import ../rules/beads { bead_count, head }
import ../rules/length { to_mm }
import ../rules/plate { Percent, Plate, Press }
import ../rules/puppet { Joint, Puppet, seated }
import ../rules/rig { Rig }
import ./anatomy { build }
import ./contacts { add_contacts }
import ./ears { Ears }
import ./figure { Figure, are_hips_joined, is_threaded, standing_joins_the_hips }
import ./geometry { Frame, Vector, axes, forward, up, vector, zero }
import ./linkage { Link, Linkage, frame_of, moved_body, moved_joints, unknown_count }
import ./pokes { Poke, add_pokes, step_pokes }
import ./settling { Settling }
import ./solver { Problem }
import ./tethers { add_tethers }

part hips

pub const steps_per_second = 120

// How far something falls in its first step. It's a quarter of real gravity, at which a toy this
// small would be down before you saw it go.
const fall = 0.17
const speed_kept = 0.99

const no_changes = List.filled(unknown_count, 0.0)

// `center` is in the link's own frame, and `spread` is how far its mass is from there on average.
data Weight { link: Link, mass: F64, center: Vector, spread: F64 }

const weights = List.filled_by(bead_count, weight_of)
  + [Weight { link: :body, mass: 10.0, center: zero, spread: 15.0 }]

fn weight_of(bead: Int) -> Weight {
  size = build(bead)
  center = if bead == head {
    anatomy.face.transform_point(forward * 7.0)
  } else {
    up * (size.length / 2.0)
  }

  Weight { link: :bead(bead), mass: size.mass, center, spread: size.radius * 0.7 }
}

pub type Motion {
  pub readonly puppet: Puppet,
  pub readonly figure: Figure,
  // The figure one step ago, which gives every part's speed.
  pub readonly earlier: Figure,
  // The solver's last answer, which is a good guess at its next.
  changes: List<F64>,
  pub readonly ears: Ears = Ears(),
  settling: Settling = Settling(),
  // The pokes that are under way or waiting, oldest first.
  pub readonly pokes: List<Poke> = [],
}
  // The physics can't put a bead anywhere but where the puppet's joints say.
  claim is_threaded(@figure, @puppet)

// A standing dog. Over a pressed plate it hasn't settled, since it's about to fall.
pub fn Motion.new(rig: Rig, plate: Plate = Plate {}) -> Motion {
  claim are_hips_joined(result.figure)

  var dog = Motion.posed(Puppet(rig, plate, seated), anatomy.standing_body)
  if plate != (Plate {}) { dog.settling.note_plate_moved() }

  proof standing_joins_the_hips(dog.figure, dog.puppet)
  dog
}

pub fn Motion.posed(puppet: Puppet, body: Frame) -> Motion {
  figure = Figure(puppet, body)
  Motion { puppet, figure, earlier: figure, changes: no_changes }
}

// Puts another dog on the base, standing up. If the plate is pressed, that dog then falls.
pub fn Motion.rethread(edit self, rig: Rig) {
  // Changing the dog never moves the plate.
  claim @puppet.plate == old @puppet.plate and @puppet.rig == rig
  claim are_hips_joined(@figure)

  self = Motion.new(rig, plate: @puppet.plate)
}

// Stands the same dog up afresh, with no speed, swing or pokes left from before.
pub fn Motion.stand_still(edit self) { @rethread(copy @puppet.rig) }

pub fn Motion.is_settled(self) -> Bool { @settling.is_over(@puppet.plate) }

// Whether the plate has snapped home within the last second.
pub fn Motion.has_just_sprung(self) -> Bool {
  @puppet.plate == Plate {} and @settling.has_plate_just_moved()
}

// Wakes the dog, and leaves the poke for a step to give.
pub fn Motion.poke(edit self, poke: Poke) {
  // A poke leaves the plate, the threading and the pose alone. Only a step moves the dog, and
  // what's claimed of a step holds whatever pokes it gives.
  claim identical(@puppet, old @puppet) and identical(@figure, old @figure)
  claim not @is_settled()

  @pokes.push(poke)
  @settling.note_poke()
}

pub fn Motion.is_resting(self, goal: Plate) -> Bool { @puppet.plate == goal and @is_settled() }

// Takes a step under this thumb. A dog that has settled is held still, even if the steps go on.
pub fn Motion.follow(edit self, thumb: Press?) {
  spec aim = if thumb is some(press) { press.plate() } else { Plate {} }
  claim @puppet.plate == (old @puppet.plate).toward(aim) and @puppet.rig == old @puppet.rig
  claim if are_hips_joined(old @figure) { are_hips_joined(@figure) }

  goal = Plate.under(thumb)
  if not @is_resting(goal) { @step(goal) }
}

// Moves the plate a step toward `goal`, and lets the dog follow.
pub fn Motion.step(edit self, goal: Plate) {
  // The dog has no say in where the plate goes, or in how it's threaded.
  claim @puppet.plate == (old @puppet.plate).toward(goal) and @puppet.rig == old @puppet.rig

  // Whatever the solver does, no leg is left out of its socket.
  claim are_hips_joined(@figure)

  plate = @puppet.plate.toward(goal)
  @settling.step()
  if plate != @puppet.plate { @settling.note_plate_moved() }
  @ears.step(@earlier, @figure)
  urges = weights.map(weight => @urge(weight))
  @earlier = @figure
  pushing = step_pokes(edit @pokes)
  @changes = @advance(plate, urges, pushing, copy @changes)
  @rescue_hips()
}

// How a link would move in this step if nothing held it.
data Urge { move: Vector, spin: Vector }

fn Motion.urge(self, weight: Weight) -> Urge {
  (now, before) = (frame_of(@figure, weight.link), frame_of(@earlier, weight.link))
  last_move = now.transform_point(weight.center) - before.transform_point(weight.center)
  Urge {
    move: last_move * speed_kept + gravity(@puppet.plate),
    spin: now.turn.times(before.turn.inverse()).to_rotation_vector() * speed_kept,
  }
}

// Makes the move that comes closest to the urges, and returns its changes to the unknowns.
fn Motion.advance(
  edit self,
  plate: Plate,
  urges: [Urge],
  pushing: [Poke],
  take guess: List<F64>,
) -> List<F64> {
  claim @puppet.plate == plate and @puppet.rig == old @puppet.rig

  links = Linkage(@puppet, @figure)
  var problem = Problem(unknown_count)
  for i, weight in weights {
    center = frame_of(@figure, weight.link).transform_point(weight.center)
    inertia = weight.mass * weight.spread * weight.spread
    for axis in axes {
      problem.near(links.travel(weight.link, center, axis), urges[i].move.dot(axis), weight.mass)
      problem.near(links.turning(weight.link, axis), urges[i].spin.dot(axis), inertia)
    }
  }

  add_pokes(edit problem, pushing, @figure, links)
  add_tethers(edit problem, @puppet, plate, @figure, links)
  add_contacts(edit problem, @figure, links)

  changes = problem.solve(guess)
  @puppet = Puppet(@puppet.rig, plate, moved_joints(@puppet, changes))
  @figure = Figure(@puppet, moved_body(@figure.body, changes))
  changes
}

// No hand is quite level, and it tips a little further toward the thumb.
fn gravity(plate: Plate) -> Vector {
  vector(to_mm(plate.pitch) / 100.0, -1.0, 0.03 + to_mm(plate.roll) / 50.0) * fall
}
