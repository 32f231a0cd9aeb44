// A show is whatever the page acts out by itself: a faint's demonstration, or a trick.
import ../faints/faint { Faint }
import ../physics/motion { steps_per_second }
import ../rules/plate { Press }
import ../rules/rig { Rig }
import ./trick { Trick }

const steps_in_a_faint = steps_per_second * 9 / 4

pub type Show = faint(Faint) | trick(Trick)

pub fn Show.name(self) -> Str {
  match self {
    :faint(faint) => faint.label
    :trick(trick) => trick.name
  }
}

pub fn Show.rig(self) -> Rig {
  match self {
    :faint(faint) => faint.rig()
    :trick(trick) => trick.rig
  }
}

// How many steps of the physics it takes, before the plate is let go.
pub fn Show.steps(self) -> Int {
  if self is :trick(trick) { trick.thumbs.size } else { steps_in_a_faint }
}

pub fn Show.press(self, step: Int) -> Press? {
  match self {
    :faint(faint) => faint.press(step)
    :trick(trick) => trick.thumbs[step]
  }
}
