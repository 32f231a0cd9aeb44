import ../physics/motion { steps_per_second }
import ../rules/beads { bead_count }

fn act_out(faint: Faint) -> Motion {
  var dog = Motion(faint.rig())
  for step in 0..steps_per_second { dog.step(Plate.under(faint.press(step))) }

  dog
}

// scripts/portraits.sh calls this for each line of the file.
fn still_of(faint: Faint) -> Text { json.encode(Still(act_out(faint))) }

test "each portrait shows what the physics does, or else run scripts/portraits.sh" {
  faint = each(Faint.all)
  (kept, fresh) = (portrait(faint).figure, act_out(faint).figure)
  for bead in 0..bead_count {
    expect (kept.center(bead) - fresh.center(bead)).length() < 1.0
  }
}

// A portrait is posed and never stepped, so the claim on `Motion.step` doesn't cover it.
test "each portrait has its legs in their sockets" {
  expect portrait(each(Faint.all)).figure.hip_strain() <= 1.0
}
