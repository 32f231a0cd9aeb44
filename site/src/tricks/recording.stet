// A take as it's being performed: what the thumb has done, and the best pose so far for its
// picture.
import ../physics/figure { Figure }
import ../physics/motion { Motion }
import ../rules/beads { bead_count }
import ../rules/plate { Press }
import ../rules/rig { Rig }
import ./trick { Trick, most_steps }
import ./trick_picture { Picture }

pub type Take {
  pub readonly rig: Rig,
  pub readonly thumbs: List<Press?> = [],
  // The pose that was furthest from standing, and how far that was.
  pub readonly picture: Picture,
  furthest: F64 = 0.0,
  standing: Figure,
} where thumbs.size <= most_steps

pub fn Take.new(standing: Motion) -> Take {
  Take { rig: standing.puppet.rig, picture: Picture(standing), standing: standing.figure }
}

// Call this after every step, with the thumb that the dog has just followed.
pub fn Take.note(edit self, thumb: Press?, dog: Motion) {
  require not @is_full()
  claim @thumbs == old @thumbs + [thumb] and @rig == old @rig

  @thumbs.push(thumb)
  var distance = 0.0
  for bead in 0..bead_count {
    distance += (dog.figure.center(bead) - @standing.center(bead)).length()
  }

  if distance > @furthest {
    @furthest = distance
    @picture = Picture(dog)
  }
}

pub fn Take.is_full(self) -> Bool { @thumbs.size == most_steps }

// A link carries no picture, so its trick is acted out to find one. That can take seconds, so call
// this in a worker.
pub fn picture_of(trick: Trick) -> Picture {
  var dog = Motion(trick.rig)
  var rehearsal = Take(dog)
  for thumb in trick.thumbs {
    dog.follow(thumb)
    rehearsal.note(thumb, dog)
  }

  rehearsal.picture
}
