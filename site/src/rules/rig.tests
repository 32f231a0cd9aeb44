import ./plate { Press }

test "the neck's string climbs a leg and then the neck" {
  var rig = classic
  expect rig.route(:right_fore) == [4, 5, 6, 7]
  expect rig.route(:neck) == [0, 1, 2, 3, 16, 17, 18, 19]
  rig.reroute(:neck, :left_hind)
  expect rig.route(:neck) == [8, 9, 10, 11, 16, 17, 18, 19]
}

test "a string that's tied to another peg gets that peg's slack" {
  var rig = classic
  tilted = Press.on(:front).plate()
  expect rig.slack(:tail, tilted) == 0
  rig.tie(:tail, :front)
  expect rig.slack(:tail, tilted) == 20_600_000
}

test "swapping a whole neck leaves the head and the other limbs alone" {
  var rig = classic
  rig.swap_all(:neck, :drum)
  expect rig.shapes[15..21] == [:round, :drum, :drum, :drum, :round, :round]
}
