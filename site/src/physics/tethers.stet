// What holds the dog together, as demands on the solver: strings, rims and hips.
import math { tau }
import ../rules/beads { Bead, Leg, Limb, bead_count, legs }
import ../rules/length { to_mm }
import ../rules/plate { Plate }
import ../rules/puppet { Puppet }
import ../rules/rig { Rig }
import ./anatomy { build, rim }
import ./figure { Figure }
import ./geometry { Vector, axes, vector }
import ./linkage { Linkage, opening, rock_x, rock_z, rocking }
import ./matrix { Term }
import ./solver { Problem }

const string_firmness = 50_000.0
const rim_firmness = 50_000.0
const hip_firmness = 5_000.0
const stop_firmness = 20_000.0

// A string drags in its holes, which slows the joints, and stops a bead from sliding far.
const rock_drag = 20.0
const slide_drag = 2.0
const widest_gap = 3.5

// A loose string remembers its old kinks, which is what starts a leg folding. Without that, a
// column of beads could balance. A bead with a wide rim still may.
const kink_strength = 11.0
const kink_rock = 0.6

// This is the leash's length when there's slack enough to rock each of a leg's beads by 60°.
const leash_length = 25.0
const shortest_leash = 1.0
const hoist_firmness = 200.0

// A rim touches its seat at up to this many points.
const rim_points = 6

// `plate` is where the plate will be at the end of the step.
pub fn add_tethers(
  edit problem: Problem,
  puppet: Puppet,
  plate: Plate,
  figure: Figure,
  links: Linkage,
) {
  for string in Limb.all {
    shortening = puppet.rig.route(string).map(bead => Term { unknown: opening(bead), factor: -1.0 })
    problem.at_least(
      shortening,
      to_mm(puppet.taken(string) - puppet.rig.slack(string, plate)),
      string_firmness,
    )
  }

  for bead in 0..bead_count {
    add_rim(edit problem, puppet, bead)
    add_drag_and_stops(edit problem, puppet, bead)
  }

  for leg in legs {
    add_hip(edit problem, figure, links, leg)
    add_hoist(edit problem, figure, links, leg, leash(puppet.rig, plate, leg))
    add_kinks(edit problem, puppet, leg)
  }
}

fn rock_along(bead: Bead, way: Vector) -> List<Term> {
  [Term { unknown: rock_x(bead), factor: way.x }, Term { unknown: rock_z(bead), factor: way.z }]
}

// No point of a rim may sink into its seat. The points straddle the way that the bead is rocking,
// so it stands on two of them and doesn't wobble.
fn add_rim(edit problem: Problem, puppet: Puppet, bead: Bead) {
  joint = puppet.joints[bead]
  spacing = tau / F64(rim_points)
  radius = rim(puppet.rig, bead) / (spacing / 2.0).cos()
  rock = rocking(puppet, bead)
  for i in 0..rim_points {
    angle = joint.heading + spacing * (F64(i) + 0.5)
    point = vector(angle.cos(), 0.0, angle.sin()) * radius
    var lift = rock_along(bead, -point)
    lift.push(Term { unknown: opening(bead), factor: 1.0 })
    problem.at_least(lift, rock.dot(point) - to_mm(joint.gap), rim_firmness)
  }
}

fn add_drag_and_stops(edit problem: Problem, puppet: Puppet, bead: Bead) {
  problem.near([Term { unknown: rock_x(bead), factor: 1.0 }], 0.0, rock_drag)
  problem.near([Term { unknown: rock_z(bead), factor: 1.0 }], 0.0, rock_drag)
  problem.near([Term { unknown: opening(bead), factor: 1.0 }], 0.0, slide_drag)

  rock = rocking(puppet, bead)
  too_far = rock.length() - build(bead).max_rock
  problem.at_least(rock_along(bead, -rock.normalize_or_zero()), too_far, stop_firmness)

  too_wide = to_mm(puppet.joints[bead].gap) - widest_gap
  problem.at_least([Term { unknown: opening(bead), factor: -1.0 }], too_wide, stop_firmness)
}

fn add_hip(edit problem: Problem, figure: Figure, links: Linkage, leg: Leg) {
  (ball, socket) = (figure.crown(leg.last), figure.hip(leg))
  for axis in axes {
    closing = links.travel(:bead(leg.last), ball, axis) + links.travel(:body, socket, -axis)
    problem.near(closing, (socket - ball).dot(axis), hip_firmness)
  }
}

// A leg that's folded flat would jam against the lid as it straightened, where a real one rattles
// free. So a string also hauls its hip back toward where it stands, by a leash that shortens with
// it.
fn add_hoist(edit problem: Problem, figure: Figure, links: Linkage, leg: Leg, length: F64) {
  homeward = anatomy.standing_body.transform_point(anatomy.hip(leg)) - figure.hip(leg)
  if homeward.length() < shortest_leash { return }
  rising = links.travel(:body, figure.hip(leg), homeward.normalize_or_zero())
  problem.at_least(rising, homeward.length() - length, hoist_firmness)
}

// Narrow rims let a leg fold further on the same slack. A hip that's nearly home isn't hauled, so
// the leash is never shorter than that, or it would snatch at the hip each time it strayed.
fn leash(rig: Rig, plate: Plate, leg: Leg) -> F64 {
  var rims = 0.0
  for bead in leg.first..=leg.last { rims += rim(rig, bead) }

  max(shortest_leash, leash_length * to_mm(rig.leg_slack(leg, plate)) / rims)
}

// A leg bows outward: its first bead leans away from the dog, and the rest curl back in.
fn add_kinks(edit problem: Problem, puppet: Puppet, leg: Leg) {
  outward = (anatomy.corner(leg) * vector(1.0, 0.0, 0.6)).normalize_or_zero()
  for bead in leg.first..=leg.last {
    way = if bead == leg.first { outward } else { -outward }
    problem.at_least(
      rock_along(bead, way),
      kink_rock - rocking(puppet, bead).dot(way),
      kink_strength,
    )
  }
}
