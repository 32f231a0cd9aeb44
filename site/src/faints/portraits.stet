// A still of each faint. Acting them all out would hold up the page, so they're kept in a file,
// which scripts/portraits.sh writes.
import json
import ../physics/motion { Motion }
import ../physics/still { Still }
import ../rules/plate { Plate }
import ./faint { Faint }

const stills: Str = embed "portraits.jsonl"

pub fn portrait(faint: Faint) -> Motion {
  kept = json.try_decode<Still>(stills.lines()[Int(faint)]) else panic("a portrait is damaged")
  kept.pose(faint.rig(), Plate.under(faint.press(0)))
}
