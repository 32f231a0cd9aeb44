// Where strings are rerouted: pick a string, and then the peg to tie it to.
import ../rules/beads { Leg, Limb, legs }
import ../rules/plate { Peg }
import ../state/workshop
import ./pad { PlateMap, half_width }

var chosen = Limb.tail

pub view StringBox() {
  <p class="muted">"Pick a string, and then a peg. It goes slack when you press near that peg."</p>
  <div class="tying">
    <div class="strings" role="group" aria-label="String">
      for string in Limb.all {
        <button
          class="plain tile string-{string.name}"
          aria-label="{string.label} string"
          aria-pressed={@chosen == string}
          on.click={@chosen = string}
        >
          <span>{string.label}</span>
          <span class="muted">{workshop.design.peg(string).label}</span>
        </button>
      }
    </div>
    <Pegs/>
  </div>
  <div class="routes">
    <Route string={:neck}/>
    <Route string={:tail}/>
  </div>
  <p class="muted">"A leg with two strings in it only folds when both are slack."</p>
}

view Pegs() {
  <div class="pegs" role="group" aria-label="Peg">
    <PlateMap rig={workshop.design}></PlateMap>
    for peg in Peg.all {
      <button
        class="plain"
        aria-label="Tie to the {peg.label} peg"
        aria-pressed={workshop.design.peg(@chosen) == peg}
        style.left="{50.0 + 50.0 * F64(peg.forward) / half_width}%"
        style.top="{50.0 + 50.0 * F64(peg.rightward) / half_width}%"
        on.click={workshop.tie(@chosen, peg)}
      ></button>
    }
  </div>
}

view Route(string: Limb) {
  current: Limb = workshop.design.leg(string)

  <label>
    "{string.label} string runs up the"
    <select
      value={current}
      on.change={if Leg.of(value) is some(leg) { workshop.reroute(string, leg) }}
    >
      for leg in legs {
        <option value={leg.name}>{leg.label.lower_ascii()}</option>
      }
    </select>
  </label>
}
