// Links to tricks, and the one that the page has been opened with.
import browser
import router
import worker
import widgets/toasts
import ../tricks/notation
import ../tricks/recording { picture_of }
import ../tricks/trick { Trick }
import ../tricks/trick_picture { Picture }
import ./shelf

// A trick goes after the #, since that part is never sent to a server, which might find it too
// long.
const marker = "trick="

pub live linked = notation.parse(router.fragment().strip_prefix(marker) else "")

// Acting out a long trick for its picture takes some seconds, so this comes late.
pub var picture: Picture? = none

pub fn link_to(shared: Trick) -> Text {
  "{window.location.origin}/#{marker}{notation.write(shared)}"
}

pub fn keep() {
  offered = @linked else return
  shelf.keep_linked(offered, @picture)
}

pub fn dismiss() { router.replace("/") }

task open_link {
  restart on router.fragment()

  @picture = none
  fragment = router.fragment()
  if @linked is some(offered) {
    @picture = await worker.run(() => picture_of(offered))
  } else if fragment.starts_with(marker) or (fragment != "" and marker.starts_with(fragment)) {
    toasts.show("That trick's link is damaged, so here's your own dog.", kind: :warning)
    dismiss()
  }
}
