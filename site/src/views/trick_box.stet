// Where tricks are recorded, and the shelf that they're kept on.
import icons { Icon }
import ../rules/rig { Rig }
import ../state/shelf
import ../state/toy
import ../tricks/kept { Kept }
import ../tricks/recording { Snapshot }
import ../tricks/trick { seconds }
import ./dog { Dog }
import ./pad { give_keys_after, give_keys_to_the_plate }

pub view TrickBox() {
  <div class="bar">
    <button class="primary" on.click={if toy.record() { give_keys_to_the_plate() }}>
      <Icon name={icons.circle_dot}/>"Record"
    </button>
    <p class="muted">"A take begins with your first press, and can last 15 seconds."</p>
  </div>
  if shelf.tricks.is_empty() {
    <p class="empty">"No tricks yet. Record a faint or a dance, and it's kept here."</p>
  }
  <ul class="shelf" aria-label="Shelf" tabindex="-1">
    for item in shelf.tricks { <Tile item={item}/> }
  </ul>
}

view Tile(item: Kept) {
  <li>
    <button
      class="plain tile"
      aria-label="Play {item.trick.name}, {seconds(item.trick.thumbs.size)}"
      on.click={
        toy.demonstrate(:trick(item.trick))
        give_keys_after(event)
      }
    >
      <Likeness rig={item.trick.rig} snapshot={item.picture}/>
      <strong class="trick-name">{item.trick.name}</strong>
      <span class="length muted">{seconds(item.trick.thumbs.size)}</span>
      if shelf.unsaved.any(it => it.id == item.id) { <span class="badge danger">"Not saved"</span> }
    </button>
  </li>
}

view Likeness(rig: Rig, snapshot: Snapshot) {
  <svg class="likeness" viewBox="-95 -115 190 175" aria-hidden="true">
    <ellipse rx="56" ry="15"/>
    <Dog layers={recording.layers(rig, snapshot)}/>
  </svg>
}
