// A poke is a finger that pushes one part of the dog a little way, over one step or several.
import ./figure { Figure }
import ./geometry { Vector }
import ./linkage { Link, Linkage, frame_of }
import ./solver { Problem }

// How far the finger moves, in millimeters.
const poke_length = 2.0

// The finger gives way to a part that's held fast. It leans harder on the body, or a heap would
// hardly stir, and takes its time, or the heap would carry on and roll over.
table firmness(link: Link) -> F64 {
  :body => 200.0
  else  => 7.0
}

table steps_to_push(link: Link) -> Int {
  :body => 12
  else  => 1
}

pub type Poke {
  pub readonly link: Link,
  // This is in the link's own frame, so the finger stays on a part that moves.
  at: Vector,
  pub readonly way: Vector,
  // This is 0 while the poke is waiting its turn.
  pub readonly steps_pushed: Int = 0,
}

// A poke on whatever point of a link is at `point` just now.
pub fn Poke.new(figure: Figure, link: Link, point: Vector, way: Vector) -> Poke {
  Poke { link, at: frame_of(figure, link).inverse().transform_point(point), way }
}

// Takes the pokes, oldest first, into a new step, and returns those that push the dog in it. Only
// one begins in each step, since several at once would be a blow.
pub fn step_pokes(edit pokes: List<Poke>) -> List<Poke> {
  pokes.retain(poke => poke.steps_pushed < steps_to_push(poke.link))
  for edit poke in pokes {
    poke.steps_pushed += 1
    if poke.steps_pushed == 1 { break }
  }

  pokes.filter(poke => poke.steps_pushed > 0)
}

// A finger can't push a part that's already going as fast as it is.
pub fn add_pokes(edit problem: Problem, pokes: [Poke], figure: Figure, links: Linkage) {
  for poke in pokes {
    point = frame_of(figure, poke.link).transform_point(poke.at)
    speed = poke_length / F64(steps_to_push(poke.link))
    problem.at_least(links.travel(poke.link, point, poke.way), speed, firmness(poke.link))
  }
}
