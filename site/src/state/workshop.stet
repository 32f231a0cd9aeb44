// The person's own dog, and the changes that they make to it.
import extra/undo
import ../rules/beads { Bead, Leg, Limb, Shape }
import ../rules/plate { Peg }
import ../rules/rig { Rig, classic }

pub var design = classic
var history = undo.History<Rig>.new()

pub live can_undo = @history.can_undo()

pub fn swap(bead: Bead, shape: Shape) { change((edit it) => it.swap(bead, shape)) }
pub fn swap_all(limb: Limb, shape: Shape) { change((edit it) => it.swap_all(limb, shape)) }
pub fn tie(string: Limb, peg: Peg) { change((edit it) => it.tie(string, peg)) }
pub fn reroute(string: Limb, leg: Leg) { change((edit it) => it.reroute(string, leg)) }
pub fn adopt(other: Rig) { change((edit it) => it = other) }

pub fn take_back() { @history.undo(edit @design) }

fn change(alter: fn(edit Rig)) {
  var next = copy @design
  alter(edit next)
  if next == @design { return }
  @history.record(@design)
  @design = next
}
