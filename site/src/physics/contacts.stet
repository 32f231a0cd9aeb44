// Keeps the dog out of the base and the table, and its parts out of each other.
import ../rules/beads { bead_count, head }
import ../rules/plate { Plate }
import ../rules/puppet { Puppet, seated }
import ../rules/rig { classic }
import ./anatomy { base_height, base_radius, build }
import ./figure { Figure }
import ./geometry { Vector, forward, rightward, up, vector }
import ./linkage { Link, Linkage }
import ./matrix
import ./solver { Problem }

// Things that are this close might meet within a step.
const reach = 3.0
const floor_firmness = 300.0
const floor_grip = 0.25

// Parts only push each other softly, so that the strings can always pull a tangle apart.
const part_firmness = 4.0

const muzzle_and_ears = [
  vector(18.0, -3.5, 0.0),
  vector(29.0, -5.0, 0.0),
  vector(-3.0, 14.0, -7.0),
  vector(-3.0, 14.0, 7.0),
]

// For collisions, the dog is a set of balls.
pub data Bumper { link: Link, center: Vector, radius: F64 }

pub fn bumpers(figure: Figure) -> List<Bumper> {
  var all = List.filled_by(bead_count, bead => Bumper {
    link: :bead(bead),
    center: figure.center(bead),
    radius: build(bead).radius,
  })

  for ball in [anatomy.chest, anatomy.belly, anatomy.rump] {
    all.push(Bumper {
      link: :body,
      center: figure.body.transform_point(ball.center),
      radius: ball.radius,
    })
  }

  face = figure.face()
  for point in muzzle_and_ears {
    all.push(Bumper { link: :bead(head), center: face.transform_point(point), radius: 5.5 })
  }

  all
}

// Bumpers that touch when the dog stands are neighbors, and are left to their joints.
const strangers = find_strangers()

fn find_strangers() -> List<(Int, Int)> {
  all = bumpers(Figure(Puppet(classic, Plate {}, seated), anatomy.standing_body))
  var pairs = List<(Int, Int)>()
  for i, a in all {
    for j, b in all[..i] {
      if (a.center - b.center).length() > a.radius + b.radius + 0.5 and a.link != b.link {
        pairs.push((i, j))
      }
    }
  }

  pairs
}

pub fn add_contacts(edit problem: Problem, figure: Figure, linkage: Linkage) {
  all = bumpers(figure)
  for bumper in all {
    (distance, normal) = from_base(bumper.center)
    rest_on(edit problem, linkage, bumper, distance, normal)
    rest_on(edit problem, linkage, bumper, bumper.center.y + base_height, up)
  }

  for pair in strangers { keep_apart(edit problem, linkage, all[pair.0], all[pair.1]) }
}

// How far a point is outside the base, and the way that leads further out.
pub fn from_base(point: Vector) -> (F64, Vector) {
  level = vector(point.x, 0.0, point.z)
  (beyond, outward) = (level.length() - base_radius, level.normalize_or_zero())
  if beyond > 0.0 and point.y > 0.0 {
    from_edge = outward * beyond + up * point.y
    return (from_edge.length(), from_edge.normalize_or_zero())
  }

  if point.y > beyond { (point.y, up) } else { (beyond, outward) }
}

fn rest_on(edit problem: Problem, linkage: Linkage, bumper: Bumper, distance: F64, normal: Vector) {
  clearance = distance - bumper.radius
  if clearance > reach { return }
  problem.at_least(linkage.travel(bumper.link, bumper.center, normal), -clearance, floor_firmness)
  if clearance > 0.1 { return }
  for way in [forward, rightward] {
    problem.near(linkage.travel(bumper.link, bumper.center, way), 0.0, floor_grip)
  }
}

fn keep_apart(edit problem: Problem, linkage: Linkage, a: Bumper, b: Bumper) {
  (between, touching) = (a.center - b.center, a.radius + b.radius)
  if between.length_squared() > (touching + reach) * (touching + reach) { return }
  normal = between.normalize_or_zero()
  parting = matrix.add_sums(
    linkage.travel(a.link, a.center, normal),
    linkage.travel(b.link, b.center, -normal),
  )
  problem.at_least(parting, touching - between.length(), part_firmness)
}
