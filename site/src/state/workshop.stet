// The person's own dog, and the changes that they make to it.
import browser
import router
import storage
import widgets/toasts
import ../rules/pattern
import ../rules/beads { Bead, Leg, Limb, Shape }
import ../rules/kennel { Kennel }
import ../rules/plate { Peg }
import ../rules/rig { Rig, classic }

// The page's first version saved a dog by itself, and a kennel begins with that one.
live first = storage.slot("dog", pattern.write(classic))
live saved = storage.slot("kennel", Kennel(@first.value))
live own = dog_of(@saved.value)

// A dog from a link is only visiting, and isn't saved until it's changed.
live visitor = pattern.parse(router.query("dog") else "")

pub live design = @visitor else @own
pub live can_undo = not @saved.value.earlier.is_empty() or @design != @own

pub fn swap(bead: Bead, shape: Shape) { change((edit it) => it.swap(bead, shape)) }
pub fn swap_all(limb: Limb, shape: Shape) { change((edit it) => it.swap_all(limb, shape)) }
pub fn tie(string: Limb, peg: Peg) { change((edit it) => it.tie(string, peg)) }
pub fn reroute(string: Limb, leg: Leg) { change((edit it) => it.reroute(string, leg)) }

// This is a change like those above, so Undo leads back through a linked dog that was on show.
pub fn change_to_original() { change((edit it) => it = classic) }

// This replaces the saved dog, and not the one on show. A linked dog just goes, so Undo leads
// straight back to your own.
pub fn replace_own_dog(dog: Rig) {
  written = pattern.write(dog)
  @saved.change(it => it.keep(written))
  end_visit()
}

pub fn undo() {
  seen = @saved.value.dog
  if @design == @own { @saved.change(it => it.undo(seen)) }
  end_visit()
}

fn change(alter: pure fn(edit Rig)) {
  var next = copy @design
  alter(edit next)
  if next == @design { return }

  // Another tab may have saved a newer dog than this one has heard of, and that's the one to alter.
  guest = @visitor
  @saved.change(it => {
    var dog = copy (guest else dog_of(it))
    it.keep(pattern.write(dog))
    alter(edit dog)
    it.keep(pattern.write(dog))
  })

  end_visit()
}

fn dog_of(kept: Kennel) -> Rig { pattern.parse(kept.dog) else classic }

fn end_visit() {
  if @visitor is not none { router.replace("/") }
}

pub action copy_link() {
  skip if running

  link = "{window.location.origin}/?dog={pattern.write(@design)}"
  if await Clipboard.write(link) {
    toasts.show("Copied a link to this dog.", kind: :success)
  } else {
    toasts.show("This browser wouldn't copy it. The link is {link}", kind: :error, duration: 0s)
  }
}

task check_link {
  if router.query("dog") is not none and @visitor is none {
    toasts.show("That link is damaged, so here's your own dog.", kind: :warning)
  }
}
