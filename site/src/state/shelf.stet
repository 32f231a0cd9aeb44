// The tricks that this person has kept. Each is saved under a key of its own, so two tabs that save
// at the same moment can't write over each other's tricks.
import page
import storage
import widgets/toasts
import ../rules/rig { Rig }
import ../tricks/kept { Kept, free_name, full_shelf, newest_first, next_place }
import ../tricks/recording { Snapshot }
import ../tricks/trick { Thumbs, Trick }

// This area outlasts a crash of the browser.
const area = page.StorageArea.unsent
const prefix = "trick/"

var saved = read_all()

// The tricks that the browser wouldn't save, which last until the page is left.
pub var unsaved: List<Kept> = []

pub live tricks = newest_first(@saved + @unsaved)

live other_tabs = storage.watch(prefix, on.outside_change: refresh())

fn read_all() -> List<Kept> {
  Storage.keys(area).filter_map(key => {
    Kept.parse(try key.strip_prefix(prefix), try Storage.get(area, key))
  })
}

// A tab that was asleep may have missed a change, so whatever goes by the shelf does this first.
fn refresh() { @saved = read_all() }

// Says why, if there's no room.
pub fn check_room() -> Bool {
  refresh()
  if @tricks.size < full_shelf { return true }
  toasts.show(
    "The shelf is full. Delete a trick or two, until there are fewer than {full_shelf}.",
    kind: :warning,
  )

  false
}

pub fn keep_take(rig: Rig, thumbs: Thumbs, picture: Snapshot) {
  refresh()
  add(Trick { name: free_name(@tricks), rig, thumbs }, picture)
}

fn add(trick: Trick, picture: Snapshot) {
  put(Kept { id: page.uuid(), place: next_place(@tricks, Clock.now().ms()), trick, picture })
}

fn put(item: Kept) {
  if save(item) {
    toasts.show("“{item.trick.name}” is on the shelf.", kind: :success)
  } else {
    @unsaved.push(item)
    toasts.show(
      "This browser wouldn't save “{item.trick.name}”, so it only lasts until you leave the page.",
      kind: :error,
      duration: 0s,
    )
  }

  refresh()
}

fn save(item: Kept) -> Bool { Storage.set(area, prefix + item.id, item.write()) }
