// Works out the poke that a point in the picture stands for.
import ../physics/geometry { Vector }
import ../physics/motion { Motion }
import ../physics/pokes { Poke }
import ../rules/beads { head }
import ./camera { Camera }
import ./carving { Part, carve }
import ./lathe { Sketch }
import ./picture
import ./works

// The poke for a point on the paper, or none if that's off the dog.
pub fn poke_at(dog: Motion, camera: Camera, x: F64, y: F64) -> Poke? {
  parts = carve(dog)
  front = try picture.layers(dog, camera).last_where(layer => {
    is_hidden = layer.is_behind_base and works.is_on_lid(x, y)
    layer.stuff is :wood(_)
      and not is_hidden
      and Sketch(parts[layer.id].turning, camera).covers(x, y)
  })

  // Otherwise the right half of an eye would push the head one way, and the cheek beside it the
  // other.
  part = if parts[front.id].link == :bead(head) { parts[head] } else { parts[front.id] }
  is_left_half = x < camera.project(part.turning.center()).x
  poke_part(dog, part, if is_left_half { camera.across } else { -camera.across })
}

// The base only gives way to the dog on its lid. Its side is pressed whatever hangs in front of it.
pub fn poke_on_lid(dog: Motion, camera: Camera, x: F64, y: F64) -> Poke? {
  if works.is_on_lid(x, y) { poke_at(dog, camera, x, y) } else { none }
}

pub fn poke_head_right(dog: Motion, camera: Camera) -> Poke {
  poke_part(dog, carve(dog)[head], camera.across)
}

pub fn poke_part(dog: Motion, part: Part, way: Vector) -> Poke {
  Poke(dog.figure, part.link, part.turning.center(), way)
}
