import ../physics/handling { fallen }
import ../rules/plate { Peg, Press }
import ../rules/rig { classic }

fn eye_strokes(press: Press) -> Int {
  features(fallen(classic, press, 120)).count(it => it.turning.radius < 1.0)
}

test "the eyes are open for a sit, shut for a bow, and crossed out in a heap" {
  expect [Peg.back, Peg.front, Peg.center].map(peg => eye_strokes(Press.on(peg))) == [0, 2, 4]
}
