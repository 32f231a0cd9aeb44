import icons { Icon }
import widgets/tabs
import ../rules/rig { classic }
import ../state/workshop
import ./bead_box { BeadBox }
import ./string_box { StringBox }

table Drawer | label: Str {
  beads | "Beads"
  strings | "Strings"
}

pub view Drawers() {
  var open = Drawer.beads

  <tabs.Tabs id="drawers" aria-label="Toy box" items={Drawer.all} selected={@open} on.select={@open = value}>
    view label(drawer) { {drawer.label} }
  </tabs.Tabs>
  <tabs.Panel id="drawers" class="drawer">
    match @open {
      :beads => <BeadBox/>
      :strings => <StringBox/>
    }
  </tabs.Panel>
  <footer class="row">
    <button class="small ghost" disabled={not workshop.can_undo} on.click={workshop.take_back()}>
      <Icon name={icons.undo_2}/>"Undo"
    </button>
    <button class="small ghost" disabled={workshop.design == classic} on.click={workshop.adopt(classic)}>
      <Icon name={icons.dog}/>"Original dog"
    </button>
    <button class="small ghost end" on.click={workshop.copy_link()}>
      <Icon name={icons.link}/>"Copy link"
    </button>
  </footer>
}
