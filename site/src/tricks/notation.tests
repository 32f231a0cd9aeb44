import ../rules/rig { Rig, classic }
import ./trick { most_steps }

const flop = Trick {
  name: "Flop",
  rig: classic,
  thumbs: [Press.on(:front), none, Press.on(:left, force: 35)],
}

// Links that people have sent, and tricks that they've kept, depend on this staying as it is.
const dog = "212121212121212111111222382641503"
expect write(flop) == "{dog}.RmxvcA.yGRk____ZAAj.09a27a97"

test "any trick reads back as it was written" (trick: Trick) { expect parse(write(trick)) == trick }

test "the longest trick with the longest name reads back too" {
  thumbs = List.filled_by(most_steps, i => some(Press {
    forward: i % 201 - 100,
    rightward: 100 - i * 7 % 201,
    force: i % 101,
  }))

  trick = Trick { name: "🐕".repeat(30), rig: classic, thumbs }
  expect write(trick).size == 7_404 and parse(write(trick)) == trick
}

test "a trick that's cut anywhere, or has any character changed, is refused" (trick: Trick) {
  text = write(trick)
  for at in 0..text.size {
    other = if text[at] == '1' { "2" } else { "1" }
    expect parse(text[..at]) is none and parse(text[at + 1..]) is none
    expect parse(text[..at] + other + text[at + 1..]) is none
  }
}

fn handmade(rig: Str = dog, name: [u8] = "Flop", thumbs: [u8] = [100, 100, 100]) -> Trick? {
  body = "{rig}.{codec.base64_url(name)}.{codec.base64_url(thumbs)}"
  parse("{body}.{checksum(body)}")
}

test "a handmade trick is refused if any part is out of range, though its checksum is right" {
  expect handmade() == Trick { ..flop, thumbs: [Press.on(:center)] }
  expect handmade(rig: "5" + dog[1..]) is none
  for name in ["", " ", " Flop", "a".repeat(31)] { expect handmade(name: name) is none }
  expect handmade(name: [0xff]) is none
  expect handmade(thumbs: []) is none and handmade(thumbs: [100, 100, 100, 100]) is none
  expect handmade(thumbs: [201, 100, 100]) is none and handmade(thumbs: [100, 201, 100]) is none
  expect handmade(thumbs: [100, 100, 101]) is none and handmade(thumbs: [255, 255, 100]) is none
  expect handmade(thumbs: List.filled(3 * 1801, u8(100))) is none
}
