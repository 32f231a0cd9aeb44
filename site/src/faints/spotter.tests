import math { tau }
import ../rules/plate { Peg, Plate, Press }
import ../rules/rig { Rig, classic }

// Every faint that's spotted in two seconds of pressing, and in the second after letting go.
fn spotted(rig: Rig, press: fn(Int) -> Press?, from: Plate = Plate {}) -> List<Faint> {
  var dog = Motion(rig, plate: from), spotter = Spotter(), seen = List<Faint>()
  for step in 0..3 * steps_per_second {
    thumb = if step < 2 * steps_per_second { press(step) } else { none }
    dog.step(Plate.under(thumb))
    spotter.watch(dog)
    if spotter.faint() is some(faint) and not seen.has(faint) { seen.push(faint) }
  }

  expect spotter.faint() is none
  seen
}

test "following a hint brings on its faint, and no other" {
  faint = each(Faint.all)
  expect spotted(faint.rig(), step => faint.press(step)) == [faint]
}

test "a hint still works if the thumb is a little off" {
  set_time_limit(120s)
  faint = each(Faint.all)
  (ahead, aside) = each((0.1, 0.1), (0.1, -0.1), (-0.1, 0.1), (-0.1, -0.1))
  seen = spotted(faint.rig(), step => faint.press(step).map(it => Press {
    ..Press.at(F64(it.forward) / 100.0 + ahead, F64(it.rightward) / 100.0 + aside),
    force: it.force,
  }))

  expect seen.has(faint)
}

test "a full press on one of the original dog's pegs gives no faint whose hint rethreads it" {
  peg = each(Peg.all)
  expect spotted(classic, _ => Press.on(peg)).all(faint => faint.rig() == classic)
}

test "a faint counts however it's reached, as when the original dog rolls off the lid" {
  expect spotted(classic, _ => Press { rightward: 80 }).has(:keel)
}

test "a tail that just droops isn't wagging" {
  expect spotted(classic, _ => Press.on(:back, force: 15)).is_empty()
}

test "a hint works if the dog is rethreaded while the plate is held" {
  faint = each(Faint.all.filter(it => it.rig() != classic))
  held = Plate.under(faint.press(0))
  expect spotted(faint.rig(), step => faint.press(step), from: held) == [faint]
}

test "a borrowed dog shows its faint, wherever the plate had been held" {
  set_time_limit(120s)
  faint = each(Faint.all.filter(it => it.rig() != classic))
  held = Press.on(each(Peg.all)).plate()
  expect spotted(faint.rig(), step => faint.press(step), from: held).has(faint)
}

test "a dog that's given back over a rising plate earns nothing" {
  held = Press.on(each(Peg.all)).plate()
  expect spotted(classic, _ => none, from: held).is_empty()
}

test "forelegs of drums are stubborn under the press that the base gives for a bow" {
  // This is the base's right edge when the page opens, with the nose turned a little toward us.
  under_the_nose = Press { forward: 93, rightward: -37 }
  expect spotted(classic, _ => under_the_nose) == [:bow]
  expect spotted(Faint.mule.rig(), _ => under_the_nose) == [:mule]
}

// The button turns the toy by an eighth, so the base's edge can be a sixteenth from either end.
test "a hint for the nose or the tail works from the nearest edge of the base" {
  set_time_limit(120s)
  faint = each(Faint.all.filter(it => it.press(0)?.forward != 0))
  askew = each(-tau / 16.0, tau / 16.0)
  seen = spotted(faint.rig(), step => faint.press(step).map(it => Press {
    ..Press.at(F64(it.forward) * askew.cos(), F64(it.forward) * askew.sin()),
    force: it.force,
  }))

  expect seen == [faint]
}
