// The dog's loose beads. They're numbered limb by limb, in the order that they're threaded: a leg
// from the paw up, and the neck and the tail from the body out.
pub const bead_count = 25

pub type Bead = Int where 0 <= it < bead_count

pub table Limb | label: Str       | first: Bead | last: Bead {
  left_fore    | "Left foreleg"   | 0           | 3
  right_fore   | "Right foreleg"  | 4           | 7
  left_hind    | "Left hind leg"  | 8           | 11
  right_hind   | "Right hind leg" | 12          | 15
  neck         | "Neck"           | 16          | 19
  tail         | "Tail"           | 20          | 24
}

pub type Leg = Limb where it is not :neck | :tail

pub const legs: List<Leg> = [:left_fore, :right_fore, :left_hind, :right_hind]

// The head is the last bead of the neck.
pub const head: Bead = 19

pub table limb_of(bead: Int) -> Limb {
  0..=3   => :left_fore
  4..=7   => :right_fore
  8..=11  => :left_hind
  12..=15 => :right_hind
  16..=19 => :neck
  else    => :tail
}

claim every bead in 0..bead_count {
  every limb: Limb { (limb_of(bead) == limb) == (limb.first <= bead <= limb.last) }
}

// `rim` is the radius of the end that a bead stands on, as a share of the bead's own radius. A bead
// with a wide rim takes more string to tip over, and is slower to do it.
pub table Shape | label: Str | rim: F64 {
  diamond       | "Diamond"  | 0.2
  round         | "Round"    | 0.32
  barrel        | "Barrel"   | 0.46
  cone          | "Cone"     | 0.7
  drum          | "Drum"     | 0.92
}
