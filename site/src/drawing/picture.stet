// Flattens the dog into SVG paths, in the order to paint them.
import ./camera { Camera }
import ./carving { Paint, Part }
import ./lathe { Sketch }

const hole_radius = 0.95

pub data Wood { paint: Paint, outline: Text, rim: Text, hole: Text }

pub fn Wood.new(part: Part, camera: Camera) -> Wood {
  sketch = Sketch(part.turning, camera)
  hole = if part.turning.profile is :bead(_) { sketch.end_circle(hole_radius) } else { "" }
  Wood { paint: part.paint, outline: sketch.outline(), rim: sketch.rim(), hole }
}

pub data Layer { key id: Int, nearness: F64, wood: Wood }

// Returns the furthest layer first.
pub fn layers(parts: [Part], camera: Camera) -> List<Layer> {
  var all = List<Layer>()
  for id, part in parts {
    nearness = part.turning.center().dot(camera.toward) + part.prominence
    all.push(Layer { id, nearness, wood: Wood(part, camera) })
  }

  all.sort_with((a, b) => a.nearness < b.nearness)
  all
}
