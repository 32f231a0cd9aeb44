// Says what the dog is doing.
import ../state/toy
import ../state/workshop

pub view Caption() {
  <div class="caption" role="status">
    if toy.demonstration is some(shown) {
      <p>
        <small>
          if toy.rig == workshop.design { "Watch" } else { "With a borrowed dog" }
        </small>
        <strong class="trick-name">{shown.name()}</strong>
      </p>
    } else if toy.faint is some(faint) {
      <p key={faint}><strong>"{faint.label}!"</strong></p>
    }
  </div>
}
