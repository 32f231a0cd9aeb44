// Says what the dog is doing.
import ../state/toy
import ../state/workshop

pub view Caption() {
  // The driver changes at every step of a show, and this doesn't.
  live show_name: Text? = toy.driver.show()?.name()

  <div class="caption" role="status">
    if @show_name is some(name) {
      <p>
        <small>
          if toy.rig == workshop.design { "Watch" } else { "With a borrowed dog" }
        </small>
        <strong class="trick-name">{name}</strong>
      </p>
    } else if toy.faint is some(faint) {
      <p key={faint}><strong>"{faint.label}!"</strong></p>
    }
  </div>
}
