// The plate, how hard to press it, and what that does to each string.
import ../rules/beads { Limb }
import ../rules/length { to_mm }
import ../state/hand
import ../state/toy
import ./pad { Pad }

// No press gives a string more slack than this, in millimeters.
const full_gauge = 23.5

pub view Controls() {
  <section class="controls" aria-label="The plate">
    <div>
      <Pad/>
      <p id="pad-keys">"Keys: " <kbd>"Space"</kbd> " and arrows. " <kbd>"P"</kbd> " pokes."</p>
    </div>
    <div>
      <h2>"Slack in each string"</h2>
      <ul>
        for string in Limb.all {
          <Gauge
            string={string}
            slack={to_mm(toy.dog.puppet.slack(string))}
            taken={to_mm(toy.dog.puppet.taken(string)).round_to(1)}
          />
        }
      </ul>
      <p>"The solid part is used by open joints."</p>
    </div>
    <div class="grip">
      <div class="force">
        <span>"How hard"</span>
        <input
          type="range"
          aria-label="How hard to press"
          min="5"
          max="100"
          step="5"
          value={hand.force}
          on.input={hand.set_force(value)}
        />
        <span class="amount">"{hand.force}%"</span>
      </div>
      <label>
        <input
          type="checkbox"
          role="switch"
          checked={hand.is_latched}
          on.change={hand.set_latch(checked)}
        />
        "Stay down"
      </label>
    </div>
  </section>
}

view Gauge(string: Limb, slack: F64, taken: F64) {
  <li class="gauge string-{string.name}">
    <span>{string.label}</span>
    <svg viewBox="0 0 {full_gauge} 1" preserveAspectRatio="none" aria-hidden="true">
      <rect class="slack" width={slack} height="1"/>
      <rect class="taken" width={taken} height="1"/>
    </svg>
    <span class="amount">
      if slack == 0.0 { "taut" } else { "{slack.to_fixed(1)} mm" }
    </span>
  </li>
}
