// A trick has no poses in it. The physics works them out afresh from the dog and the thumb, so even
// a trick that was made up by hand has to keep the toy's rules.
import unicode
import ../physics/motion { steps_per_second }
import ../rules/plate { Press }
import ../rules/rig { Rig }

pub const most_characters = 30
pub const most_steps = 15 * steps_per_second

pub type Name = Text where 1 <= it.char_count() <= most_characters and unicode.trim(it) == it

// Where the thumb was at each step of the physics, or none if it was off the plate.
pub type Thumbs = List<Press?> where 1 <= it.size <= most_steps

pub data Trick { name: Name, rig: Rig, thumbs: Thumbs }

// How long some steps take, such as "2.5 s".
pub fn seconds(steps: Int) -> Text { "{(F64(steps) / F64(steps_per_second)).to_fixed(1)} s" }

expect seconds(300) == "2.5 s" and seconds(most_steps) == "15.0 s"
