import icons { Icon }
import ../rules/rig { classic }
import ../state/workshop
import ./bead_box { BeadBox }

pub view Drawers() {
  <div class="drawer"><BeadBox/></div>
  <footer class="row">
    <button class="small ghost" disabled={not workshop.can_undo} on.click={workshop.take_back()}>
      <Icon name={icons.undo_2}/>"Undo"
    </button>
    <button class="small ghost" disabled={workshop.design == classic} on.click={workshop.adopt(classic)}>
      <Icon name={icons.dog}/>"Original dog"
    </button>
  </footer>
}
