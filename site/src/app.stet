import icons { Icon }
import math { tau }
import widgets/toasts
import widgets/tooltips
import ./state/hand
import ./state/sound
import ./views/caption { Caption }
import ./views/controls { Controls }
import ./views/dog { Varnishes }
import ./views/drawers { Drawers }
import ./views/stage { Stage }

view Page() {
  <main on.pointerup={sound.allow()} on.keydown={sound.allow()}>
    <Varnishes/>
    <section class="stage">
      <hgroup>
        <h1>"The Collapsing Collie"</h1>
        <p>"Press and hold the base, in the middle or near an edge."</p>
      </hgroup>
      <Stage/>
      <Caption/>
      <div class="corner">
        <button
          class="icon"
          aria-label="Turn the toy"
          data-tip="Turn the toy"
          on.click={hand.turn_by(tau / 8.0)}
        >
          <Icon name={icons.rotate_cw}/>
        </button>
        <button
          class="icon"
          aria-label="Sound"
          data-tip="Sound"
          aria-pressed={sound.is_on}
          on.click={sound.toggle()}
        >
          <Icon name={if sound.is_on { icons.volume_2 } else { icons.volume_x }}/>
        </button>
      </div>
    </section>
    <aside><Controls/><Drawers/></aside>
    <toasts.ToastList/>
    <tooltips.Tooltips/>
  </main>
}
