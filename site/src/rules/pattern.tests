// Links that people have sent depend on this staying as it is.
const classic_pattern = "212121212121212111111222382641503"

expect write(classic) == classic_pattern

test "any rig reads back as it was written" (rig: Rig) { expect parse(write(rig)) == rig }

test "a pattern that's cut short, too long or out of range is refused" {
  expect parse("") is none
  expect parse(classic_pattern[1..]) is none
  expect parse(classic_pattern + "0") is none
  expect parse("5" + classic_pattern[1..]) is none
  expect parse("é" + classic_pattern[2..]) is none
  expect parse(classic_pattern[..32] + "4") is none
}

test "a link that's been edited by hand can't swap the head" {
  expect parse(classic_pattern[..19] + "0" + classic_pattern[20..]) == classic
}
