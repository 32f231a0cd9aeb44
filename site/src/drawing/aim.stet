// Works out the poke that a point in the picture stands for.
import ../physics/geometry { Vector }
import ../physics/motion { Motion, Poke }
import ../rules/beads { head }
import ./camera { Camera }
import ./carving { Part, carve }
import ./lathe { Sketch }
import ./picture

// The poke for a point on the paper, or none if that's off the dog.
pub fn poke_at(dog: Motion, camera: Camera, x: F64, y: F64) -> Poke? {
  parts = carve(dog)
  front = try picture.layers(dog, camera).last_where(layer => {
    layer.stuff is :wood(_) and Sketch(parts[layer.id].turning, camera).covers(x, y)
  })

  // Otherwise the right half of an eye would shove the head one way, and the cheek beside it the
  // other.
  part = if parts[front.id].link == :bead(head) { parts[head] } else { parts[front.id] }
  is_left_half = x < camera.project(part.turning.center()).x
  shove(dog, part, if is_left_half { camera.across } else { -camera.across })
}

pub fn poke_head_right(dog: Motion, camera: Camera) -> Poke {
  shove(dog, carve(dog)[head], camera.across)
}

fn shove(dog: Motion, part: Part, way: Vector) -> Poke {
  Poke(dog.figure, part.link, part.turning.center(), way)
}
