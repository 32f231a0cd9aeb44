// The person's own dog, and the changes that they make to it.
import browser
import router
import storage
import extra/undo
import widgets/toasts
import ../rules/pattern
import ../rules/beads { Bead, Leg, Limb, Shape }
import ../rules/plate { Peg }
import ../rules/rig { Rig, classic }

var history = undo.History<Rig>.new()

live saved = storage.slot("dog", "", on.outside_change: @history.clear())
live own = pattern.parse(@saved.value) else classic

// A dog from a link is only visiting, and isn't saved until it's changed.
live visitor = pattern.parse(router.query("dog") else "")

pub live design = @visitor else @own
pub live can_undo = @history.can_undo() or @design != @own

pub fn swap(bead: Bead, shape: Shape) { change((edit it) => it.swap(bead, shape)) }
pub fn swap_all(limb: Limb, shape: Shape) { change((edit it) => it.swap_all(limb, shape)) }
pub fn tie(string: Limb, peg: Peg) { change((edit it) => it.tie(string, peg)) }
pub fn reroute(string: Limb, leg: Leg) { change((edit it) => it.reroute(string, leg)) }
pub fn adopt(other: Rig) { change((edit it) => it = other) }

pub fn take_back() {
  var earlier = copy @own
  if @design == @own { @history.undo(edit earlier) }
  keep(earlier)
}

fn change(alter: fn(edit Rig)) {
  var next = copy @design
  alter(edit next)
  if next == @design { return }
  if @design != @own { @history.record(@own) }
  @history.record(@design)
  keep(next)
}

fn keep(dog: Rig) {
  @saved.set(pattern.write(dog))
  if @visitor is not none { router.replace("/") }
}

pub action copy_link() {
  skip if running

  link = "{window.location.origin}/?dog={pattern.write(@design)}"
  if await Clipboard.write(link) {
    toasts.show("Copied a link to this dog.", kind: :success)
  } else {
    toasts.show("This browser wouldn't copy it. The link is {link}", kind: :error, duration: 0s)
  }
}

task check_link {
  if router.query("dog") is not none and @visitor is none {
    toasts.show("That link is damaged, so here's your own dog.", kind: :warning)
  }
}
