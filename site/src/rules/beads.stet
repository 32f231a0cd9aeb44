// The dog's loose beads. They're numbered limb by limb, in the order that they're threaded: a leg
// from the paw up, and the neck and the tail from the body out.
pub const bead_count = 25

pub type Bead = Int where 0 <= it < bead_count

pub table Limb | label: Str       | first: Bead | last: Bead {
  left_fore    | "Left foreleg"   | 0           | 3
  right_fore   | "Right foreleg"  | 4           | 7
  left_hind    | "Left hind leg"  | 8           | 11
  right_hind   | "Right hind leg" | 12          | 15
  neck         | "Neck"           | 16          | 19
  tail         | "Tail"           | 20          | 24
}

pub type Leg = Limb where it is not :neck | :tail

pub const legs: List<Leg> = [:left_fore, :right_fore, :left_hind, :right_hind]

// The head is the last bead of the neck.
pub const head: Bead = 19

pub table limb_of(bead: Int) -> Limb {
  0..=3   => :left_fore
  4..=7   => :right_fore
  8..=11  => :left_hind
  12..=15 => :right_hind
  16..=19 => :neck
  else    => :tail
}

claim every bead in 0..bead_count {
  every limb: Limb { (limb_of(bead) == limb) == (limb.first <= bead <= limb.last) }
}

// `foot` and `crown` are the radii of a bead's two rims, as shares of its own radius. It stands on
// its foot. A wide rim takes more string to rock over, and is slower to start.
pub table Shape | label: Str | foot: F64 | crown: F64 {
  diamond       | "Diamond"  | 0.2       | 0.2
  round         | "Round"    | 0.32      | 0.32
  barrel        | "Barrel"   | 0.55      | 0.55
  cone          | "Cone"     | 0.8       | 0.36
  drum          | "Drum"     | 0.9       | 0.9
}
