// The moving dog. At each step, every part would like to carry on as it was going and fall a
// little. The solver finds the nearest move that the toy can make, and the rules have the last
// word.
import ../rules/beads { bead_count, head }
import ../rules/length { to_mm }
import ../rules/plate { Percent, Plate, Press }
import ../rules/puppet { Joint, Puppet, seated }
import ../rules/rig { Rig }
import ./anatomy { build }
import ./contacts { add_contacts }
import ./figure { Figure, are_hips_joined, is_threaded, standing_joins_the_hips }
import ./geometry { Frame, Vector, axes, forward, up, vector, zero }
import ./linkage { Link, Linkage, frame_of, moved_body, moved_joints, unknown_count }
import ./pokes { Poke, add_pokes, step_pokes }
import ./solver { Problem }
import ./tethers { add_tethers }

pub const steps_per_second = 120

// How far something falls in its first step. It's a quarter of real gravity, at which a toy this
// small would be down before you saw it go.
const fall = 0.17
const speed_kept = 0.99

// The furthest that a leg may be from the middle of its socket, in millimeters.
const max_strain = 1.0
const max_corrections = 6

const no_changes = List.filled(unknown_count, 0.0)

// `center` is in the link's own frame, and `spread` is how far its mass is from there on average.
data Weight { link: Link, mass: F64, center: Vector, spread: F64 }

const weights = List.filled_by(bead_count, weight_of)
  + [Weight { link: :body, mass: 10.0, center: zero, spread: 15.0 }]

fn weight_of(bead: Int) -> Weight {
  size = build(bead)
  center = if bead == head {
    anatomy.face.transform_point(forward * 7.0)
  } else {
    up * (size.length / 2.0)
  }

  Weight { link: :bead(bead), mass: size.mass, center, spread: size.radius * 0.7 }
}

pub type Motion {
  pub readonly puppet: Puppet,
  pub readonly figure: Figure,
  // The figure one step ago, which gives every part's speed.
  pub readonly earlier: Figure,
  // The solver's last answer, which is a good guess at its next.
  changes: List<F64>,
  // How far the ears and the tongue are trailing behind the head. They weigh nothing.
  pub readonly swing: Vector = zero,
  swing_speed: Vector = zero,
  // How many steps ago the plate last moved.
  steps_held: Int = steps_per_second,
  // The same, unless the dog has been poked since.
  steps_in_peace: Int = steps_per_second,
  // The pokes that are under way or waiting, oldest first.
  pub readonly pokes: List<Poke> = [],
}
  // The physics can't put a bead anywhere but where the puppet's joints say.
  claim is_threaded(@figure, @puppet)

// A standing dog. Over a pressed plate it hasn't settled, since it's about to fall.
pub fn Motion.new(rig: Rig, plate: Plate = Plate {}) -> Motion {
  claim are_hips_joined(result.figure)

  var dog = Motion.posed(Puppet(rig, plate, seated), anatomy.standing_body)
  if plate != (Plate {}) {
    dog.steps_held = 0
    dog.steps_in_peace = 0
  }

  proof standing_joins_the_hips(dog.figure, dog.puppet)
  dog
}

pub fn Motion.posed(puppet: Puppet, body: Frame) -> Motion {
  figure = Figure(puppet, body)
  Motion { puppet, figure, earlier: figure, changes: no_changes }
}

// Puts another dog on the base, standing up. If the plate is pressed, that dog then falls.
pub fn Motion.rethread(edit self, rig: Rig) {
  // Changing the dog never moves the plate.
  claim @puppet.plate == old @puppet.plate and @puppet.rig == rig
  claim are_hips_joined(@figure)

  self = Motion.new(rig, plate: @puppet.plate)
}

// A heap can go on creeping for ever, so it's taken to have settled after a few seconds.
pub fn Motion.is_settled(self) -> Bool {
  @steps_in_peace >= steps_per_second * (if @puppet.plate == Plate {} { 1 } else { 5 })
}

// Whether the plate has snapped home within the last second.
pub fn Motion.has_just_sprung(self) -> Bool {
  @puppet.plate == Plate {} and @steps_held < steps_per_second
}

// Wakes the dog, and leaves the poke for a step to give.
pub fn Motion.poke(edit self, poke: Poke) {
  // A poke leaves the plate, the threading and the pose alone. Only a step moves the dog, and
  // what's claimed of a step holds whatever pokes it gives.
  claim identical(@puppet, old @puppet) and identical(@figure, old @figure)
  claim not @is_settled()

  @pokes.push(poke)
  @steps_in_peace = 0
}

pub fn Motion.is_resting(self, goal: Plate) -> Bool { @puppet.plate == goal and @is_settled() }

// Takes a step under this thumb. A dog that has settled is held still, even if the steps go on.
pub fn Motion.follow(edit self, thumb: Press?) {
  spec aim = if thumb is some(press) { press.plate() } else { Plate {} }
  claim @puppet.plate == (old @puppet.plate).toward(aim) and @puppet.rig == old @puppet.rig
  claim if are_hips_joined(old @figure) { are_hips_joined(@figure) }

  goal = thumb?.plate() else Plate {}
  if not @is_resting(goal) { @step(goal) }
}

// Moves the plate a step toward `goal`, and lets the dog follow.
pub fn Motion.step(edit self, goal: Plate) {
  // The dog has no say in where the plate goes, or in how it's threaded.
  claim @puppet.plate == (old @puppet.plate).toward(goal) and @puppet.rig == old @puppet.rig

  // Whatever the solver does, no leg is left out of its socket.
  claim are_hips_joined(@figure)

  plate = @puppet.plate.toward(goal)
  @steps_held = if plate == @puppet.plate { @steps_held + 1 } else { 0 }
  @steps_in_peace = min(@steps_in_peace + 1, @steps_held)
  @swing_ears()
  urges = weights.map(weight => @urge(weight))
  @earlier = @figure
  pushing = step_pokes(edit @pokes)
  @changes = @advance(plate, urges, pushing, copy @changes)
  @mend_hips()

  // Now and then the legs lock against each other. A jerk frees them, as it would in the real toy,
  // and if three don't, the dog is stood right up.
  for percent_kept in [80, 70, 50] {
    if @figure.hip_strain() <= max_strain { return }
    @jerk(percent_kept)
    @mend_hips()
  }

  if @figure.hip_strain() <= max_strain { return }
  @stand_up()
}

// Seats every bead and stops the dog dead, without moving the plate.
fn Motion.stand_up(edit self) {
  claim @puppet.plate == old @puppet.plate and @puppet.rig == old @puppet.rig
  claim are_hips_joined(@figure)

  @puppet = Puppet(@puppet.rig, @puppet.plate, seated)
  @figure = Figure(@puppet, anatomy.standing_body)
  @earlier = @figure
  proof standing_joins_the_hips(@figure, @puppet)
}

// The ears are dragged by the head's motion, and spring back.
fn Motion.swing_ears(edit self) {
  drag = @earlier.face().at - @figure.face().at
  @swing_speed = @swing_speed * 0.92 + (drag * 0.5 - @swing) * 0.05
  @swing += @swing_speed
}

// The solver treats each swing as a straight line, so a fast one pulls the hips apart a little.
fn Motion.mend_hips(edit self) {
  claim @puppet.plate == old @puppet.plate and @puppet.rig == old @puppet.rig

  for _ in 0..max_corrections {
    if @figure.hip_strain() < max_strain / 4.0 { break }
    _ = @advance(@puppet.plate, weights.map(_ => Urge { move: zero, spin: zero }), [], no_changes)
  }
}

// Pulls the whole dog toward standing, keeping only a part of its pose.
fn Motion.jerk(edit self, kept: Percent) {
  claim @puppet.plate == old @puppet.plate and @puppet.rig == old @puppet.rig

  var joints = copy @puppet.joints
  for edit joint in joints {
    joint = Joint { ..joint, gap: joint.gap * kept / 100, rock: joint.rock * kept / 100 }
  }

  (home, body, share) = (anatomy.standing_body, @figure.body, F64(kept) / 100.0)
  @puppet = Puppet(@puppet.rig, @puppet.plate, joints)
  @figure = Figure(@puppet, Frame {
    at: home.at.mix(body.at, share),
    turn: home.turn.slerp(body.turn, share),
  })

  @earlier = @figure
}

// How a link would move in this step if nothing held it.
data Urge { move: Vector, spin: Vector }

fn Motion.urge(self, weight: Weight) -> Urge {
  (now, before) = (frame_of(@figure, weight.link), frame_of(@earlier, weight.link))
  last_move = now.transform_point(weight.center) - before.transform_point(weight.center)
  Urge {
    move: last_move * speed_kept + gravity(@puppet.plate),
    spin: now.turn.times(before.turn.inverse()).to_rotation_vector() * speed_kept,
  }
}

// Makes the move that comes closest to the urges, and returns its changes to the unknowns.
fn Motion.advance(
  edit self,
  plate: Plate,
  urges: [Urge],
  pushing: [Poke],
  take guess: List<F64>,
) -> List<F64> {
  claim @puppet.plate == plate and @puppet.rig == old @puppet.rig

  links = Linkage(@puppet, @figure)
  var problem = Problem(unknown_count)
  for i, weight in weights {
    center = frame_of(@figure, weight.link).transform_point(weight.center)
    inertia = weight.mass * weight.spread * weight.spread
    for axis in axes {
      problem.near(links.travel(weight.link, center, axis), urges[i].move.dot(axis), weight.mass)
      problem.near(links.turning(weight.link, axis), urges[i].spin.dot(axis), inertia)
    }
  }

  add_pokes(edit problem, pushing, @figure, links)
  add_tethers(edit problem, @puppet, plate, @figure, links)
  add_contacts(edit problem, @figure, links)

  changes = problem.solve(guess)
  @puppet = Puppet(@puppet.rig, plate, moved_joints(@puppet, changes))
  @figure = Figure(@puppet, moved_body(@figure.body, changes))
  changes
}

// No hand is quite level, and it tips a little further toward the thumb.
fn gravity(plate: Plate) -> Vector {
  vector(to_mm(plate.pitch) / 100.0, -1.0, 0.03 + to_mm(plate.roll) / 50.0) * fall
}
