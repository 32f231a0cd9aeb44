// The faints that have names, and one way to bring on each.
import ../rules/beads { Limb, legs }
import ../rules/plate { Press }
import ../rules/rig { Rig, classic }

pub table Faint | label: Str {
  heap          | "Total heap"
  bow           | "Deep bow"
  howl          | "Sit and howl"
  tipsy         | "Tipsy"
  nod           | "Polite nod"
  wag           | "Wag"
  weak_knees    | "Weak knees"
  swoon         | "Diva's swoon"
  hangdog       | "Hangdog"
  scent         | "On the scent"
  mule          | "Stubborn"
  keel          | "Keel over"
}

pub table hint(faint: Faint) -> Str {
  :heap       => "Hold the center of the plate, and every string goes slack."
  :bow        => "Hold the edge under the nose."
  :howl       => "Hold the edge under the tail."
  :tipsy      => "Hold the edge on the dog's left or right."
  :nod        => "Press under the nose, but only 20% as hard."
  :wag        => "Keep tapping the edge under the tail, quickly or lightly."
  :weak_knees => "Press the center about a third as hard."
  :swoon      => "Tie the neck's string to the back peg, and press there."
  :hangdog    => "Tie the tail to the front peg and both forelegs to the back, and press the front."
  :scent      => "Run the neck's string from the back peg up a hind leg, and press the front."
  :mule       => "Make both forelegs out of drums, and ask for a bow."
  :keel       => "Make the left legs drums and the right legs diamonds, and press the center."
}

// The dog that the hint describes.
pub fn Faint.rig(self) -> Rig {
  var rig = copy classic
  match self {
    :swoon => rig.tie(:neck, :back)
    :hangdog => {
      rig.tie(:tail, :front)
      for leg in [Limb.left_fore, Limb.right_fore] { rig.tie(leg, :back) }
    }
    :scent => {
      rig.tie(:neck, :back)
      rig.reroute(:neck, :left_hind)
    }
    :mule => {
      for leg in [Limb.left_fore, Limb.right_fore] { rig.swap_all(leg, :drum) }
    }
    :keel => {
      for leg in legs {
        rig.swap_all(leg, if leg is :left_fore | :left_hind { :drum } else { :diamond })
      }
    }
    else => {}
  }

  rig
}

// The press that the hint describes, some steps of the physics after it begins.
pub fn Faint.press(self, step: Int) -> Press? {
  match self {
    :heap | :keel => Press.on(:center)
    :bow | :hangdog | :scent | :mule => Press.on(:front)
    :howl | :swoon => Press.on(:back)
    :tipsy => Press.on(:right)
    :nod => Press.on(:front, force: 20)
    :weak_knees => Press.on(:center, force: 35)
    :wag => if step % 48 < 30 { Press.on(:back, force: 15) } else { none }
  }
}
