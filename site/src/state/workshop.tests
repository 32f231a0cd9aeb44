import test_tabs { BrowserTab, open_blank_tab, open_tab }
import ../helpers { open_muted }

with test_tabs

// This dog's legs are all diamonds.
const link = "/?dog=000000000000000011111222382641503"

test "a friend's dog that's been changed in another tab doesn't cost you your own" {
  tab = open_muted()
  tab.click("Beads")
  tab.click("Tail: swap all")

  other = open_tab(link)
  other.click("Beads")
  other.click("Neck: swap all")
  other.close()

  tab.reload()
  tab.click("Beads")
  expect tab.is_visible("Tail, bead 1: round") and tab.is_enabled("Undo")
  tab.click("Undo")
  tab.click("Undo")
  expect tab.is_visible("Tail, bead 1: drum") and tab.is_visible("Left foreleg, bead 1: barrel")
}

// Does something in another tab, which this one doesn't hear of, as when the browser has frozen it.
fn sleep_through(tab: BrowserTab, steps: fn(BrowserTab)) {
  other = open_blank_tab(browser: "stand-in")
  for key in tab.stored_keys(:local) { other.store(:local, key, tab.stored(:local, key)) }

  other.visit("/")
  other.click("Beads")
  steps(other)
  for key in other.stored_keys(:local) {
    tab.store(:local, key, other.stored(:local, key), is_heard: false)
  }

  other.close()
}

test "a tab that slept through a change to the dog doesn't save over it" {
  tab = open_muted()
  tab.click("Beads")
  sleep_through(tab, other => other.click("Neck: swap all"))
  tab.click("Tail: swap all")
  expect tab.is_visible("Tail, bead 1: drum") and tab.is_visible("Neck, bead 1: drum")
}
