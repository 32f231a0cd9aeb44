// A rig written as a row of digits, to save or to put in a link. There's one digit for each bead's
// shape, then one for each string's peg, and then the legs that the neck and the tail run up.
import ./beads { Limb, Shape, bead_count, legs }
import ./plate { Peg }
import ./rig { Rig, classic }

pub fn write(rig: Rig) -> Text {
  var text = ""
  for shape in rig.shapes { text.add("{Int(shape)}") }
  for peg in rig.pegs { text.add("{Int(peg)}") }

  "{text}{Int(rig.neck_leg)}{Int(rig.tail_leg)}"
}

pub fn parse(text: Str) -> Rig? {
  if text.size != bead_count + 8 { return none }
  var rig = copy classic
  for bead in 0..bead_count { rig.swap(bead, try pick(Shape.all, text[bead])) }
  for i, string in Limb.all { rig.tie(string, try pick(Peg.all, text[bead_count + i])) }

  rig.reroute(:neck, try pick(legs, text[bead_count + 6]))
  rig.reroute(:tail, try pick(legs, text[bead_count + 7]))
  rig
}

fn pick<T: Copy>(choices: [T], digit: u8) -> T? { choices.get(try digit.to_digit(10)) }
