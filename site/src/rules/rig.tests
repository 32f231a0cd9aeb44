import ./length { to_mm }
import ./plate { Press }

test "the neck's string climbs a leg and then the neck" {
  var rig = classic
  expect rig.route(:right_fore) == [4, 5, 6, 7]
  expect rig.route(:neck) == [0, 1, 2, 3, 16, 17, 18, 19]
  rig.reroute(:neck, :left_hind)
  expect rig.route(:neck) == [8, 9, 10, 11, 16, 17, 18, 19]
}

test "the tail's string climbs a leg and then the tail, even if the neck's is in that leg" {
  var rig = classic
  expect rig.route(:tail) == [12, 13, 14, 15, 20, 21, 22, 23, 24]
  rig.reroute(:tail, :left_fore)
  expect rig.route(:tail) == [0, 1, 2, 3, 20, 21, 22, 23, 24]
  expect Limb.all.filter(string => rig.holds(string, 2)) == [:left_fore, :neck, :tail]
}

test "a string that's tied to another peg gets that peg's slack" {
  var rig = classic
  tilted = Press.on(:front).plate()
  expect rig.slack(:tail, tilted) == 0
  rig.tie(:tail, :front)
  expect rig.slack(:tail, tilted) == 20_600_000
}

test "swapping a whole neck leaves the head and the other limbs alone" {
  var rig = classic
  rig.swap_all(:neck, :drum)
  expect rig.shapes[15..21] == [:round, :drum, :drum, :drum, :round, :round]
}

test "every string gets the slack that was worked out by hand for each peg" {
  string = each(Limb.all)
  tilted = Plate { depth: 8_000_000, pitch: 10_000_000, roll: 3_000_000 }
  slacks = Peg.all.map(peg => {
    var rig = classic
    rig.tie(string, peg)
    to_mm(rig.slack(string, tilted))
  })

  expect slacks == [8.0, 18.0, 17.1, 11.0, 3.1, 0.0, 0.0, 5.0, 12.9]
}
