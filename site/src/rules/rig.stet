// How a dog is put together: the shape of each bead, and the route of each string. There's one
// string for each limb, and it goes by the name of the limb that it ends in.
import ./beads { Bead, Leg, Limb, Shape, bead_count, head, limb_of }
import ./length { Length }
import ./plate { Peg, Plate }

// The head is carved, so nothing can give it another shape, not even a link.
pub type Rig {
  pub readonly shapes: [Shape; bead_count],
  pub readonly pegs: [Peg; 6],
  // The neck's and the tail's strings each have to climb through a leg to reach the body.
  pub readonly neck_leg: Leg,
  pub readonly tail_leg: Leg,
} where shapes[head] == :round

// The dog as it comes out of the box.
pub const classic = Rig {
  shapes: [
    :barrel, :round, :barrel, :round,
    :barrel, :round, :barrel, :round,
    :barrel, :round, :barrel, :round,
    :barrel, :round, :barrel, :round,
    :round, :round, :round, :round,
    :round, :barrel, :barrel, :barrel, :cone,
  ],
  pegs: [:front_left, :front_right, :back_left, :back_right, :front, :back],
  neck_leg: :left_fore,
  tail_leg: :right_hind,
}

pub fn Rig.peg(self, string: Limb) -> Peg { @pegs[Int(string)] }

// The leg by which a string leaves the base.
pub fn Rig.leg(self, string: Limb) -> Leg {
  match string {
    :neck => @neck_leg
    :tail => @tail_leg
    else => string
  }
}

// Whether a string runs through a bead.
pub fn Rig.holds(self, string: Limb, bead: Int) -> Bool {
  // This goes by the table of limbs and the rig's own fields, and not by `limb_of` or `leg`.
  claim if 0 <= bead < bead_count {
    result
      == (string.first <= bead <= string.last
        or (string == :neck and @neck_leg.first <= bead <= @neck_leg.last)
        or (string == :tail and @tail_leg.first <= bead <= @tail_leg.last))
  }

  limb_of(bead) == string or limb_of(bead) == @leg(string)
}

// The beads on a string, from the plate to the knot.
pub fn Rig.route(self, string: Limb) -> List<Bead> {
  claim every i in 1..result.size { result[i - 1] < result[i] }
  claim every bead in 0..bead_count { result.has(bead) == @holds(string, bead) }

  var route = List<Bead>()
  for bead in 0..bead_count {
    if @holds(string, bead) { route.push(bead) }
  }

  route
}

pub fn Rig.slack(self, string: Limb, plate: Plate) -> Length {
  // A string gets just what the plate gives its peg, whichever string it is.
  claim result == plate.slack(@peg(string))

  plate.slack(@peg(string))
}

// The slack of the tightest string in a leg.
pub fn Rig.leg_slack(self, leg: Leg, plate: Plate) -> Length {
  claim every string: Limb {
    if @holds(string, leg.first) { result <= @slack(string, plate) }
  }

  claim any string: Limb {
    @holds(string, leg.first) and result == @slack(string, plate)
  }

  var least = @slack(leg, plate)
  for string in [Limb.neck, Limb.tail] {
    if @leg(string) == leg { least = min(least, @slack(string, plate)) }
  }

  least
}

// Puts a bead of another shape in this one's place. The head is carved, and can't be swapped.
pub fn Rig.swap(edit self, bead: Bead, shape: Shape) {
  claim every place in 0..bead_count {
    @shapes[place] == if place == bead and bead != head { shape } else { (old @shapes)[place] }
  }

  claim identical(self, Rig { ..old self, shapes: @shapes })
  claim never panics

  if bead != head { @shapes[bead] = shape }
}

pub fn Rig.swap_all(edit self, limb: Limb, shape: Shape) {
  claim every place in 0..bead_count {
    @shapes[place]
      == if limb_of(place) == limb and place != head { shape } else { (old @shapes)[place] }
  }

  claim identical(self, Rig { ..old self, shapes: @shapes })

  for bead in limb.first..=limb.last { @swap(bead, shape) }
}

pub fn Rig.tie(edit self, string: Limb, peg: Peg) {
  claim every each: Limb {
    @peg(each) == if each == string { peg } else { (old self).peg(each) }
  }

  claim identical(self, Rig { ..old self, pegs: @pegs })

  @pegs[Int(string)] = peg
}

// Sends the neck's or the tail's string up another leg. A leg's own string has nowhere else to go.
pub fn Rig.reroute(edit self, string: Limb, leg: Leg) {
  claim every each: Limb {
    @leg(each)
      == if each == string and string is :neck | :tail { leg } else { (old self).leg(each) }
  }

  claim @shapes == old @shapes and @pegs == old @pegs

  if string == :neck { @neck_leg = leg }
  if string == :tail { @tail_leg = leg }
}
