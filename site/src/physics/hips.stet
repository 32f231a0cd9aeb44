// The end of each step, which puts back any leg that the solver has left out of its socket.
part of motion

// The furthest that a leg may be from the middle of its socket, in millimeters.
const max_strain = 1.0
const max_corrections = 6

fn Motion.rescue_hips(edit self) {
  claim @puppet.plate == old @puppet.plate and @puppet.rig == old @puppet.rig
  claim are_hips_joined(@figure)

  @mend_hips()

  // Now and then the legs lock against each other. A jerk frees them, as it would in the real toy,
  // and if three don't, the dog is stood right up.
  for percent_kept in [80, 70, 50] {
    if @figure.hip_strain() <= max_strain { return }
    @jerk(percent_kept)
    @mend_hips()
  }

  if @figure.hip_strain() <= max_strain { return }
  @stand_up()
}

// The solver treats each swing as a straight line, so a fast one pulls the hips apart a little.
fn Motion.mend_hips(edit self) {
  claim @puppet.plate == old @puppet.plate and @puppet.rig == old @puppet.rig

  for _ in 0..max_corrections {
    if @figure.hip_strain() < max_strain / 4.0 { break }
    _ = @advance(@puppet.plate, weights.map(_ => Urge { move: zero, spin: zero }), [], no_changes)
  }
}

// Pulls the whole dog toward standing, keeping only a part of its pose.
fn Motion.jerk(edit self, kept: Percent) {
  claim @puppet.plate == old @puppet.plate and @puppet.rig == old @puppet.rig

  var joints = copy @puppet.joints
  for edit joint in joints {
    joint = Joint { ..joint, gap: joint.gap * kept / 100, rock: joint.rock * kept / 100 }
  }

  (home, body, share) = (anatomy.standing_body, @figure.body, F64(kept) / 100.0)
  @puppet = Puppet(@puppet.rig, @puppet.plate, joints)
  @figure = Figure(@puppet, Frame {
    at: home.at.mix(body.at, share),
    turn: home.turn.slerp(body.turn, share),
  })

  @earlier = @figure
}

// Seats every bead and stops the dog dead, without moving the plate.
fn Motion.stand_up(edit self) {
  claim @puppet.plate == old @puppet.plate and @puppet.rig == old @puppet.rig
  claim are_hips_joined(@figure)

  @puppet = Puppet(@puppet.rig, @puppet.plate, seated)
  @figure = Figure(@puppet, anatomy.standing_body)
  @earlier = @figure
  proof standing_joins_the_hips(@figure, @puppet)
}
