import icons { Icon }
import math { tau }
import widgets/toasts
import widgets/tooltips
import ./faints/portraits
import ./physics/motion { Motion }
import ./state/hand
import ./state/sound
import ./state/toy
import ./tricks/recording
import ./tricks/trick_picture
import ./views/caption { Caption }
import ./views/controls { Controls }
import ./views/dog { Varnishes }
import ./views/drawers { Drawers }
import ./views/offer_card { OfferCard }
import ./views/stage { Stage }
import ./views/take_timer { TakeTimer }

with sound.Fingertip = sound.Loudspeaker {}

// A new Motion comes with a new plate, so the page has to change its dog by `rethread`, unless
// it's opening or a press has ended a show. The last two exceptions only make a trick's picture,
// and hand no Motion back.
claim never uses Motion.posed except [
  toy.fresh_dog,
  Motion.rethread,
  portraits.portrait,
  trick_picture.layers,
  recording.picture_of,
]

// Every poke has to go by the check that keeps it out of tricks.
claim never uses Motion.poke except [toy.poke]

view Page() {
  <main on.pointerup={sound.allow()} on.keydown={sound.allow()}>
    <Varnishes/>
    <section class="stage">
      <hgroup>
        <h1>"The Collapsing Collie"</h1>
        <p>"Press and hold the base, in the middle or near an edge."</p>
        <p>
          if toy.can_be_poked {
            "Poke the dog while it's down."
          } else {
            "No poking during a trick."
          }
        </p>
      </hgroup>
      <Stage/>
      <Caption/>
      <div class="corner">
        <button
          class="icon"
          aria-label="Turn the toy"
          data-tip="Turn the toy"
          on.click={hand.turn_by(tau / 8.0)}
        >
          <Icon name={icons.rotate_cw}/>
        </button>
        <button
          class="icon"
          aria-label="Sound"
          data-tip="Sound"
          aria-pressed={sound.is_on}
          on.click={sound.toggle()}
        >
          <Icon name={if sound.is_on { icons.volume_2 } else { icons.volume_x }}/>
        </button>
      </div>
      <TakeTimer/>
    </section>
    <aside><OfferCard/><Controls/><Drawers/></aside>
    <toasts.ToastList/>
    <tooltips.Tooltips/>
  </main>
}
