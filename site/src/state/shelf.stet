// The tricks that this person has kept. Each is saved under a key of its own, so two tabs that save
// at the same moment can't write over each other's tricks.
import json
import page
import storage
import worker
import widgets/toasts
import ../rules/rig { Rig }
import ../tricks/kept { Kept, free_name, full_shelf, newest_first, next_place }
import ../tricks/recording { picture_of }
import ../tricks/trick { Name, Thumbs, Trick }
import ../tricks/trick_picture { Picture }

// This area outlasts a crash of the browser.
const area = page.StorageArea.unsent
const prefix = "trick/"

// A picture may come late, so it has its own key too, and saving it can't undo a change to its
// trick.
const picture_prefix = "trick-picture/"

var saved = read_all()
pub var pictures = read_pictures()

// The tricks that the browser wouldn't save, which last until the page is left.
pub var unsaved: List<Kept> = []

// The latest trick that this tab has deleted.
pub var deleted: Kept? = none

pub live tricks = newest_first(@saved + @unsaved)

live other_tabs = storage.watch("trick", on.outside_change: refresh())

fn read_all() -> List<Kept> {
  Storage.keys(area).filter_map(key => {
    Kept.parse(try key.strip_prefix(prefix), try Storage.get(area, key))
  })
}

fn read_pictures() -> Map<Text, Picture> {
  var found = Map<Text, Picture>()
  for key in Storage.keys(area) {
    id = key.strip_prefix(picture_prefix) else continue
    found[id] = json.try_decode<Picture>(Storage.get(area, key) else continue) else continue
  }

  found
}

// A tab that was asleep may have missed a change, so whatever goes by the shelf does this first.
fn refresh() {
  @saved = read_all()
  for id, picture in read_pictures() { @pictures[id] = picture }
}

// Says why, if there's no room.
pub fn check_room() -> Bool {
  refresh()
  if @tricks.size < full_shelf { return true }
  toasts.show(
    "The shelf is full. Delete a trick or two, until there are fewer than {full_shelf}.",
    kind: :warning,
  )

  false
}

pub fn keep_linked(offered: Trick, picture: Picture?) {
  refresh()
  if @tricks.any(it => it.trick == offered) {
    toasts.show("“{offered.name}” is already on the shelf.")
  } else if check_room() {
    add_as_newest(offered, picture)
  }
}

pub fn keep_take(rig: Rig, thumbs: Thumbs, picture: Picture) {
  refresh()
  add_as_newest(Trick { name: free_name(@tricks), rig, thumbs }, picture)
}

// Gives a trick an id, and the first place on the shelf.
fn add_as_newest(trick: Trick, take picture: Picture?) {
  // The place sets its key apart from those on the shelf, and the rest from any being saved just
  // now.
  place = next_place(@tricks, Clock.now().ms())
  id = "{place}-{page.uuid()}"
  if picture is some(found) { @pictures[id] = found }
  save_or_hold(Kept { id, place, trick })
}

// If the browser won't save it, it's held until the page is left. Either way, the page says so.
fn save_or_hold(item: Kept) {
  claim before Storage.set(_, key, text) { is_key_of(item.id, key) and text is not none }

  if try_to_save(item) {
    toasts.show("“{item.trick.name}” is on the shelf.", kind: :success)
  } else {
    @unsaved.push(item)
    toasts.show(
      "This browser wouldn't save “{item.trick.name}”, so it only lasts until you leave the page.",
      kind: :error,
      duration: 0s,
    )
  }

  refresh()
}

pub fn rename(id: Str, name: Name) {
  // It writes no other trick, and removes none.
  claim before Storage.set(_, key, text) { is_key_of(id, key) and text is not none }

  refresh()
  if @unsaved.find_where(it => it.id == id) is some(i) {
    @unsaved[i].trick.name = name
    return
  }

  // If it's not there, another tab has deleted it, and it should stay deleted.
  item = @saved.first_where(it => it.id == id) else return
  if not try_to_save(Kept { ..item, trick: Trick { ..item.trick, name } }) {
    toasts.show("This browser wouldn't save the new name.", kind: :error)
  }

  refresh()
}

pub fn delete(id: Str) {
  claim before Storage.set(_, key, text) { text is not none or is_key_of(id, key) }

  refresh()
  item = @tricks.first_where(it => it.id == id) else return
  if @saved.has(item) and not Storage.set(area, prefix + id, none) {
    toasts.show("This browser wouldn't delete it.", kind: :error)
    return
  }

  _ = Storage.set(area, picture_prefix + id, none)
  @deleted = item

  // That may have made room for the ones that couldn't be saved.
  for waiting in replace(edit @unsaved, []) {
    if waiting.id != id and not try_to_save(waiting) { @unsaved.push(waiting) }
  }

  refresh()
}

// This works on a full shelf too, since the trick had its place there.
pub fn take_back() {
  item = @deleted.take() else return
  refresh()
  if not @tricks.any(it => it.id == item.id) { save_or_hold(item) }
}

// Only writes to the browser's storage, and returns false if that's refused.
fn try_to_save(item: Kept) -> Bool {
  is_saved = Storage.set(area, prefix + item.id, item.write())
  if is_saved { save_picture(item.id) }
  is_saved
}

// If there's no room for it, it's just worked out again on the next visit.
fn save_picture(id: Str) {
  claim before Storage.set(_, key, text) { key == picture_prefix + id and text is not none }

  if @pictures.get(id) is some(picture) {
    _ = Storage.set(area, picture_prefix + id, json.encode(picture))
  }
}

spec fn is_key_of(id: Str, key: Str) -> Bool { key == prefix + id or key == picture_prefix + id }

live unpictured = @tricks.first_where(it => not @pictures.has(it.id))

// A trick from a link is kept at once, even if its picture isn't ready.
task find_picture {
  restart on @unpictured

  item = copy (@unpictured else return)
  @pictures[item.id] = await worker.run(() => picture_of(item.trick)) else return
  if @saved.has(item) { save_picture(item.id) }
}
