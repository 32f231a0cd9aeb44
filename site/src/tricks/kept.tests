import ../rules/rig { classic }

fn kept(name: Name, place: Int = 0) -> Kept {
  trick = Trick { name, rig: classic, thumbs: [none] }
  Kept { id: name, place, trick }
}

fn name_after(names: [Name]) -> Text { free_name(names.map(name => kept(name))) }

expect name_after([]) == "Trick 1"
expect name_after(["Trick 2", "Flop"]) == "Trick 1"
expect name_after(["Trick 4", "Trick 1", "Trick 2", "Trick 1"]) == "Trick 3"
expect name_after(["trick 1", "Trick 01", "Trick 10"]) == "Trick 1"

test "a new trick comes first, even if the clock has been put back" {
  shelf = [kept("old", place: 100), kept("newer", place: 200)]
  all = shelf[..] + [kept("newest", place: next_place(shelf, 50))]
  expect newest_first(all).map(it => it.id) == ["newest", "newer", "old"]
}

test "two tricks that were kept at the same moment have one order" {
  expect newest_first([kept("a"), kept("b")]) == newest_first([kept("b"), kept("a")])
}

test "a kept trick reads back, but not from half of its text" {
  text = kept("Flop", place: 7).write()
  expect Kept.parse("Flop", text) == kept("Flop", place: 7)
  expect Kept.parse("Flop", text[..text.size / 2]) is none
}
