test "a full press at the front gives the slack that was worked out by hand" {
  plate = Press.on(:front).plate()
  expect plate == Plate { depth: 7_600_000, pitch: 13 * mm }
  expect plate.slack(:front) == 20_600_000
  expect plate.slack(:front_left) == 16_700_000
  expect plate.slack(:right) == 7_600_000
  expect plate.slack(:back_right) == 0
}

test "a press on the left leaves the right taut" {
  plate = Press.on(:left, force: 50).plate()
  expect plate.slack(:left) == 10_300_000
  expect plate.slack(:right) == 0
}

test "pressing harder never tightens a string" (press: Press, peg: Peg) {
  expect press.plate().slack(peg) <= Press { ..press, force: 100 }.plate().slack(peg)
}

test "the plate gets from anywhere to anywhere within a second" (from: Plate, goal: Plate) {
  var plate = from
  for _ in 0..120 { plate = plate.toward(goal) }

  expect plate == goal
}
