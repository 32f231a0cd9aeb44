// The repertoire. A faint is only a shadow until it has been found.
import ../drawing/camera { Camera, first_turn }
import ../drawing/picture
import ../faints/faint { Faint, hint }
import ../faints/portraits { portrait }
import ../state/repertoire
import ../state/toy
import ./dog { Dog }
import ./pad { give_keys_after }

var chosen: Faint? = none

pub view Album() {
  <p class="hint" class.muted={@chosen is none} aria-live="polite">
    if @chosen is some(chosen) {
      <strong>"{chosen.label}. "</strong>
      {hint(chosen)}
    } else if repertoire.found.size == Faint.all.size {
      "That's the whole repertoire. Good dog! There are plenty more faints that have no name yet."
    } else {
      "Pick a faint to watch it, and then earn its picture by doing it yourself. The hints for the last five rethread the dog."
    }
  </p>
  <div class="album">
    for faint in Faint.all {
      is_found = repertoire.found.has(faint)
      <button
        class="plain tile"
        class.found={is_found}
        aria-label={if is_found { "{faint.label}, found" } else { "{faint.label}" }}
        aria-pressed={@chosen == faint}
        on.click={
          @chosen = faint
          toy.play(:faint(faint))
          give_keys_after(event)
        }
      >
        <Portrait faint={faint} is_found={is_found}/>
        {faint.label}
      </button>
    }
  </div>
}

view Portrait(faint: Faint, is_found: Bool) {
  viewpoint = Camera(first_turn)
  top = if faint == :keel { -90 } else { -115 }

  <svg viewBox="-82 {top} 176 150" aria-hidden="true">
    <ellipse rx="56" ry="15"/>
    if is_found {
      <Dog layers={picture.layers(portrait(faint), viewpoint)}/>
    } else {
      <path class="silhouette" d={picture.silhouette(portrait(faint), viewpoint)}/>
    }
  </svg>
}
