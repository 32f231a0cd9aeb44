// The tricks on the shelf, and how each is saved.
import json { Json }
import ./notation
import ./trick { Name, Trick }

// With this many tricks, no more can be recorded or kept from a link.
pub const full_shelf = 24

// `place` is higher for a newer trick, and never changes.
pub data Kept { key id: Text, place: Int, trick: Trick }

data Saved { place: Int, trick: Text }
Saved is Json { is_saved = true }

pub fn Kept.write(self) -> Text {
  json.encode(Saved { place: @place, trick: notation.write(@trick) })
}

pub fn Kept.parse(id: Str, text: Str) -> Kept? {
  saved = try json.try_decode<Saved>(text)
  Kept { id, place: saved.place, trick: try notation.parse(saved.trick) }
}

pub fn newest_first(shelf: [Kept]) -> List<Kept> {
  claim is_permutation(result, shelf)
  claim every i in 1..result.size { result[i - 1].place >= result[i].place }

  // Two tabs can pick the same place, and have to agree on the order.
  shelf.sorted_by(it => it.id[..]).sorted_by(it => -i128(it.place))
}

// Going by the clock leaves a gap for a trick that has been deleted, in case that's taken back.
pub fn next_place(shelf: [Kept], now_ms: Int) -> Int {
  claim result >= now_ms
  claim every it in shelf { result > it.place }

  var place = now_ms
  for it in shelf { place = max(place, it.place + 1) }

  place
}

pub fn free_name(shelf: [Kept]) -> Name {
  claim every it in shelf { it.trick.name != result }

  "Trick {free_number(shelf)}"
}

fn free_number(shelf: [Kept]) -> Int {
  claim result >= 1 and not shelf.any(it => it.trick.name == "Trick {result}")
  claim every lower in 1..result { shelf.any(it => it.trick.name == "Trick {lower}") }

  var number = 1
  while shelf.any(it => it.trick.name == "Trick {number}") { number += 1 }

  number
}
