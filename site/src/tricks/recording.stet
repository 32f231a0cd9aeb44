// A take as it's being performed: what the thumb has done, and its most telling moment so far.
import json { Json }
import ../drawing/camera { Camera, first_turn }
import ../drawing/picture { Layer }
import ../physics/figure { Figure }
import ../physics/motion { Motion }
import ../physics/still { Still }
import ../rules/beads { bead_count }
import ../rules/plate { Plate, Press }
import ../rules/rig { Rig }
import ./trick { Trick, most_steps }

pub data Snapshot { plate: Plate, still: Still }
Snapshot is Json { is_saved = true }

fn Snapshot.new(dog: Motion) -> Snapshot { Snapshot { plate: dog.puppet.plate, still: Still(dog) } }

// Until there's a snapshot, the dog is drawn standing.
pub fn layers(rig: Rig, snapshot: Snapshot?) -> List<Layer> {
  dog = if snapshot is some(it) { it.still.pose(rig, it.plate) } else { Motion(rig) }
  picture.layers(dog, Camera(first_turn))
}

pub type Take {
  pub readonly rig: Rig,
  pub readonly thumbs: List<Press?> = [],
  // The pose that was furthest from standing, and how far that was.
  pub readonly highlight: Snapshot,
  furthest: F64 = 0.0,
  standing: Figure,
} where thumbs.size <= most_steps

pub fn Take.new(standing: Motion) -> Take {
  Take { rig: standing.puppet.rig, highlight: Snapshot(standing), standing: standing.figure }
}

// Call this after every step, with the thumb that the dog has just followed.
pub fn Take.note(edit self, thumb: Press?, dog: Motion) {
  require not @is_full()
  claim @thumbs == old @thumbs + [thumb] and @rig == old @rig

  @thumbs.push(thumb)
  var distance = 0.0
  for bead in 0..bead_count {
    distance += (dog.figure.center(bead) - @standing.center(bead)).length()
  }

  if distance > @furthest {
    @furthest = distance
    @highlight = Snapshot(dog)
  }
}

pub fn Take.is_full(self) -> Bool { @thumbs.size == most_steps }

// A link carries no picture, so its trick is acted out to find one. That can take seconds, so call
// this in a worker.
pub fn highlight_of(trick: Trick) -> Snapshot {
  var dog = Motion(trick.rig)
  var rehearsal = Take(dog)
  for thumb in trick.thumbs {
    dog.follow(thumb)
    rehearsal.note(thumb, dog)
  }

  rehearsal.highlight
}
