// The ears and the tongue, which trail behind the head. They weigh nothing, so they never move it.
import ./figure { Figure }
import ./geometry { Vector, zero }

// `swing` is how far they're trailing.
pub type Ears { pub readonly swing: Vector = zero, speed: Vector = zero }

pub fn Ears.new() -> Ears { Ears {} }

// They're dragged by the head's last move, and spring back.
pub fn Ears.step(edit self, earlier: Figure, now: Figure) {
  drag = earlier.face().at - now.face().at
  @speed = @speed * 0.92 + (drag * 0.5 - @swing) * 0.05
  @swing += @speed
}
