// The plate as a map, with the dog's nose to the right. It can be pressed anywhere.
import browser
import math { tau }
import ../drawing/aim
import ../drawing/camera { Camera }
import ../rules/beads { Limb }
import ../rules/plate { Peg, Press }
import ../rules/rig { Rig }
import ../state/hand
import ../state/toy

// The map's units are hundredths of the way to the ring of pegs.
pub const half_width = 140.0

pub view Pad() {
  <div
    id="pad"
    role="application"
    aria-label="Plate"
    aria-describedby="pad-keys"
    tabindex="0"
    autofocus
    on.pointerdown={if event.button == 0 { hand.put_down(event.id, spot_under(event)) }}
    on.pointermove={hand.slide(event.id, spot_under(event))}
    on.pointerup={hand.lift(event.id)}
    on.pointercancel={hand.lift(event.id)}
    on.contextmenu.prevent={}
    on.keydown={if event.key is "p" | "P" { poke_head(event) } else { hand.key_down(event) }}
    on.keyup={hand.key_up(event)}
    on.blur={hand.drop_keys()}
  >
    <PlateMap rig={toy.rig}>
      if toy.press is some(press) {
        <circle class="thumb" cx={press.forward} cy={press.rightward} r={20 + press.force / 6}/>
      }
    </PlateMap>
  </div>
}

fn poke_head(event: KeyEvent) {
  if event.alt or event.ctrl or event.meta { return }
  event.prevent_default()
  if not event.repeat { toy.poke(aim.poke_head_right(toy.dog, Camera(hand.turn))) }
}

// The plate's map may be out of sight, above a drawer that's being used.
pub fn give_keys_to_the_plate() {
  pad = document.get_element_by_id("pad") else panic("the plate's map is always drawn")
  pad.focus(prevent_scroll: true)
}

// Someone who picks a tile by keyboard keeps their place among the tiles.
pub fn give_keys_after(click: PointerEvent) {
  if click.click_count > 0 { give_keys_to_the_plate() }
}

fn spot_under(event: PointerEvent) -> Press {
  scale = half_width / 100.0
  Press.at(
    (2.0 * event.x / event.width - 1.0) * scale,
    (2.0 * event.y / event.height - 1.0) * scale,
  )
}

pub view PlateMap(rig: Rig, children: view()) {
  <svg
    viewBox="{-half_width} {-half_width} {2.0 * half_width} {2.0 * half_width}"
    aria-hidden="true"
  >
    <circle class="plate" r="134"/>
    for radius in [34, 67, 100] { <circle class="groove" r={radius}/> }
    <Engraving/>
    for peg in Peg.all {
      strings = Limb.all.filter(string => rig.peg(string) == peg)
      spread = if strings.size > 1 { 6.0 + 2.0 * F64(strings.size) } else { 0.0 }
      <g transform="translate({peg.forward} {peg.rightward})" data-peg={peg.name}>
        <circle class="peg" r="5"/>
        for i, string in strings key i {
          angle = tau * F64(i) / F64(strings.size)
          <circle
            class="knot string-{string.name}"
            cx={spread * angle.cos()}
            cy={spread * angle.sin()}
            r="11"
          />
        }
      </g>
    }
    children()
  </svg>
}

// The dog from above, to show which way round the plate is.
view Engraving() {
  <g class="engraving">
    <path stroke-width="30" d="M-28 0H16"/>
    <path
      stroke-width="11"
      d="M-28 0l-9 28M-28 0l-9-28M16 0l9 28M16 0l9-28M-40 0q-16 0-26-10M48 0H70"
    />
    <path stroke-width="24" d="M44 0h3"/>
    <path stroke-width="8" d="M44 0l-3 16M44 0l-3-16"/>
  </g>
}
