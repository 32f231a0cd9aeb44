// What the browser keeps: this person's dog, and the ones that it replaced, all as patterns.
// They're saved together, so that a link or another tab can't leave a dog out of Undo's reach.
import json { Json }

const undo_limit = 1000

pub type Kennel { pub readonly dog: Text, pub readonly earlier: List<Text> = [] }
pub Kennel is Json

pub fn Kennel.new(dog: Str) -> Kennel { Kennel { dog } }

pub fn Kennel.keep(edit self, dog: Str) {
  claim @dog == dog

  // The dog that's replaced can be had back. Only the oldest is forgotten, at the thousandth step.
  claim if dog == old @dog {
    identical(self, old self)
  } else if old @earlier.size < 1000 {
    @earlier == old @earlier + [old @dog]
  } else {
    @earlier == (old @earlier)[1..] + [old @dog]
  }

  if dog == @dog { return }
  if @earlier.size >= undo_limit { _ = @earlier.remove(0) }
  @earlier.push(@dog)
  @dog = dog
}

// Goes back one dog from the one that's on the screen.
pub fn Kennel.undo(edit self, seen: Str) {
  // A tab that's out of date mustn't throw away a dog that it has never shown.
  claim if seen == old @dog and not old @earlier.is_empty() {
    @earlier + [@dog] == old @earlier
  } else {
    identical(self, old self)
  }

  if @dog == seen and @earlier.pop() is some(dog) { @dog = dog }
}
