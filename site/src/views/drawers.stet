import icons { Icon }
import widgets/tabs
import ../faints/faint { Faint }
import ../rules/rig { classic }
import ../state/repertoire
import ../state/workshop
import ./album { Album }
import ./bead_box { BeadBox }
import ./string_box { StringBox }
import ./trick_box { TrickBox }

table Drawer | label: Str {
  faints     | "Faints"
  beads      | "Beads"
  strings    | "Strings"
  tricks     | "Tricks"
}

pub view Drawers() {
  var open = Drawer.faints

  <tabs.Tabs
    id="drawers"
    class="names"
    aria-label="Toy box"
    items={Drawer.all}
    selected={@open}
    on.select={@open = value}
  >
    view label(drawer) {
      {drawer.label}
      if drawer == :faints { " {repertoire.found.size}/{Faint.all.size}" }
    }
  </tabs.Tabs>
  <tabs.Panel id="drawers" class="drawer">
    match @open {
      :faints => <Album/>
      :beads => <BeadBox/>
      :strings => <StringBox/>
      :tricks => <TrickBox/>
    }
  </tabs.Panel>
  <footer class="row">
    <button class="small ghost" disabled={not workshop.can_undo} on.click={workshop.undo()}>
      <Icon name={icons.undo_2}/>"Undo"
    </button>
    <button
      class="small ghost"
      disabled={workshop.design == classic}
      on.click={workshop.change_to_original()}
    >
      <Icon name={icons.dog}/>"Original dog"
    </button>
    <button class="small ghost end" on.click={workshop.copy_link()}>
      <Icon name={icons.link}/>"Copy link"
    </button>
  </footer>
}
