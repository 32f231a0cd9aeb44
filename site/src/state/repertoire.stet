// The faints that this person has brought on.
import json { Json }
import storage
import ../faints/faint { Faint }

data Earned { names: List<Text> = [] }
Earned is Json

live earned = storage.slot("faints", Earned {})

pub live found = Faint.all.filter(faint => @earned.value.names.has(faint.name))

pub fn add(faint: Faint) {
  if not @found.has(faint) { @earned.change(it => it.names.push(faint.name)) }
}
