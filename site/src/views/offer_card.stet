// A trick that has come by a link. Nothing is saved until it's kept.
import icons { Icon }
import ../state/offer
import ../state/toy
import ../tricks/trick { seconds }
import ./pad { give_keys_after, give_keys_to_the_plate }
import ./trick_box { TrickPicture }

pub view OfferCard() {
  // A link that's pasted into an open tab doesn't reload it, and the drawer may be scrolled down.
  task come_into_sight {
    restart on offer.linked

    if offer.linked is not none { Window.scroll_into_view("offer") }
  }

  linked = offer.linked else return

  <section id="offer" class="offer" aria-label="A trick from a link">
    <div class="picture"><TrickPicture rig={linked.rig} picture={offer.picture}/></div>
    <div>
      <p>
        <strong class="trick-name">{linked.name}</strong>
        <small class="muted">"A trick from a link, {seconds(linked.thumbs.size)}"</small>
      </p>
      <div class="row">
        <button
          class="small primary"
          on.click={
            toy.play(:trick(linked))
            give_keys_after(event)
          }
        >
          <Icon name={icons.play}/>"Play"
        </button>
        <button class="small" on.click={offer.keep()}>"Keep"</button>
      </div>
    </div>
    <button
      class="icon small ghost close"
      aria-label="Close the link"
      data-tip="Close the link"
      on.click={
        offer.dismiss()
        give_keys_to_the_plate()
      }
    >
      <Icon name={icons.x}/>
    </button>
  </section>
}
