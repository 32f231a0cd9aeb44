// Where tricks are recorded, and the shelf that they're kept on.
import icons { Icon }
import unicode
import widgets/toasts
import ../rules/rig { Rig }
import ../state/offer
import ../state/shelf
import ../state/toy
import ../state/workshop
import ../tricks/kept { Kept }
import ../tricks/trick { Name, most_characters, seconds }
import ../tricks/trick_picture { Picture }
import ./dog { Dog }
import ./pad { give_keys_after, give_keys_to_the_plate }

pub view TrickBox() {
  <div class="bar" tabindex="-1">
    <button
      class="primary"
      on.click={if toy.record() { give_keys_to_the_plate() } else { give_keys_after(event) }}
    >
      <Icon name={icons.circle_dot}/>"Record"
    </button>
    if shelf.deleted is some(item) {
      <div class="deleted">
        <p role="status">"Deleted " <strong class="trick-name">{item.trick.name}</strong></p>
        <button class="small" on.click={shelf.take_back()}>"Take back"</button>
      </div>
    } else {
      <p class="muted">"A take begins with your first press, and can last 15 seconds."</p>
    }
  </div>
  if shelf.tricks.is_empty() {
    <p class="empty">"No tricks yet. Record a faint or a dance, and it's kept here."</p>
  }
  <ul class="shelf" aria-label="Shelf" tabindex="-1">
    for item in shelf.tricks { <Tile item={item}/> }
  </ul>
}

view Tile(item: Kept) {
  var is_renaming = false
  var uncopied: Text? = none

  action copy_link() {
    skip if running

    link = offer.link_to(item.trick)
    if await Clipboard.write(link) {
      toasts.show("Copied a link to this trick.", kind: :success)
    } else {
      // It's far too long for a toast.
      @uncopied = link
      toasts.show("This browser wouldn't copy it, so the link is under its tile.", kind: :error)
    }
  }

  <li>
    <button
      class="plain tile"
      aria-label="Play {item.trick.name}, {seconds(item.trick.thumbs.size)}"
      on.click={
        toy.play(:trick(item.trick))
        give_keys_after(event)
      }
    >
      <TrickPicture rig={item.trick.rig} picture={shelf.pictures.get(item.id)}/>
      <strong class="trick-name">{item.trick.name}</strong>
      <span class="length muted">{seconds(item.trick.thumbs.size)}</span>
      if shelf.unsaved.any(it => it.id == item.id) { <span class="badge danger">"Not saved"</span> }
    </button>
    if @is_renaming {
      <NameForm
        item={item}
        on.close={
          @is_renaming = false
          @uncopied = none
          Window.focus("rename-{item.id}")
        }
      />
    } else {
      <div class="actions">
        <button
          class="small ghost"
          aria-label="Use this dog: {item.trick.name}"
          on.click={workshop.replace_own_dog(item.trick.rig)}
        >
          "Use this dog"
        </button>
        <button
          id="rename-{item.id}"
          class="small ghost"
          aria-label="Rename {item.trick.name}"
          on.click={@is_renaming = true}
        >
          "Rename"
        </button>
        <button
          class="small ghost"
          aria-label="Copy link to {item.trick.name}"
          on.click={copy_link()}
        >
          "Copy link"
        </button>
        <button
          class="small ghost"
          aria-label="Delete {item.trick.name}"
          on.click={shelf.delete(item.id)}
        >
          "Delete"
        </button>
        if @uncopied is some(link) { <input readonly aria-label="Link" value={link}/> }
      </div>
    }
  </li>
}

view NameForm(item: Kept, on.close) {
  var typed: Text = item.trick.name
  live trimmed: Text = unicode.trim(@typed)
  live is_too_long = @trimmed.char_count() > most_characters

  fn finish() {
    if @is_too_long { return }
    if Name.of(@trimmed) is some(name) { shelf.rename(item.id, name) }
    on.close()
  }

  <form class="actions" on.submit={finish()} on.keydown.escape={on.close()}>
    <input aria-label="Name" aria-invalid={@is_too_long} autofocus value={edit @typed}/>
    if @is_too_long {
      <small class="danger" role="alert">"Use {most_characters} characters at most."</small>
    }
    <button class="small">"Save"</button>
    <button class="small ghost" type="button" on.click={on.close()}>"Cancel"</button>
  </form>
}

pub view TrickPicture(rig: Rig, picture: Picture?) {
  <svg
    class="trick-picture"
    class.waiting={picture is none}
    viewBox="-95 -115 190 175"
    aria-hidden="true"
  >
    <ellipse rx="56" ry="15"/>
    <Dog layers={trick_picture.layers(rig, picture)}/>
  </svg>
}
