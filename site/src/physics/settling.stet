// How long the dog has been left alone, which decides when it's held still.
import ../rules/plate { Plate }
import ./motion { steps_per_second }

// Taut strings seat every bead at once, so this only lets the ears stop and the toy finish its hop.
const steps_to_settle_standing = steps_per_second

// On slack strings a dog can go on creeping for ever. Nearly every fall is over by this time.
const steps_to_settle_pressed = 5 * steps_per_second

// A new one is for a standing dog that has already settled.
pub type Settling {
  steps_since_plate_moved: Int = steps_to_settle_standing,
  steps_since_poke: Int = steps_to_settle_standing,
}

pub fn Settling.new() -> Settling { Settling {} }

pub fn Settling.step(edit self) {
  @steps_since_plate_moved += 1
  @steps_since_poke += 1
}

pub fn Settling.note_plate_moved(edit self) { @steps_since_plate_moved = 0 }
pub fn Settling.note_poke(edit self) { @steps_since_poke = 0 }

pub fn Settling.is_over(self, plate: Plate) -> Bool {
  needed = if plate == Plate {} { steps_to_settle_standing } else { steps_to_settle_pressed }
  @steps_since_plate_moved >= needed and @steps_since_poke >= needed
}

// Whether the plate has moved within the last second.
pub fn Settling.has_plate_just_moved(self) -> Bool { @steps_since_plate_moved < steps_per_second }
