import test_tabs { BrowserTab, open_blank_tab }
import ../helpers { copied_address, open_page }

with test_tabs

// This dog's legs are all diamonds.
const link = "/?dog=000000000000000011111222382641503"

test "a friend's dog that's been changed in another tab doesn't cost you your own" {
  tab = open_page(drawer: "Beads")
  tab.click("Tail: swap all")

  other = open_page(address: link, drawer: "Beads")
  other.click("Neck: swap all")
  other.close()

  tab.reload()
  tab.click("Beads")
  expect tab.is_visible("Tail, bead 1: round") and tab.is_enabled("Undo")
  tab.click("Undo")
  tab.click("Undo")
  expect tab.is_visible("Tail, bead 1: drum") and tab.is_visible("Left foreleg, bead 1: barrel")
}

// Does something in another tab, which this one doesn't hear of, as when the browser has frozen it.
fn sleep_through(tab: BrowserTab, steps: fn(BrowserTab)) {
  other = open_blank_tab(browser: "stand-in")
  for key in tab.stored_keys(:local) { other.store(:local, key, tab.stored(:local, key)) }

  other.visit("/")
  other.click("Beads")
  steps(other)
  for key in other.stored_keys(:local) {
    tab.store(:local, key, other.stored(:local, key), is_heard: false)
  }

  other.close()
}

test "a tab that slept through a change to the dog doesn't save over it" {
  tab = open_page(drawer: "Beads")
  sleep_through(tab, other => other.click("Neck: swap all"))
  tab.click("Tail: swap all")
  expect tab.is_visible("Tail, bead 1: drum") and tab.is_visible("Neck, bead 1: drum")
}

test "a tab that slept through a change can't undo it unseen" {
  tab = open_page(drawer: "Beads")
  tab.click("Tail: swap all")
  sleep_through(tab, other => other.click("Neck: swap all"))
  tab.click("Undo")
  expect tab.is_visible("Neck, bead 1: drum")
  tab.click("Undo")
  expect tab.is_visible("Neck, bead 1: round") and tab.is_visible("Tail, bead 1: drum")
}

test "a dog that the page's first version saved is still there, and Undo goes back to it" {
  tab = open_blank_tab()
  tab.store(:local, "sound", "false")
  tab.store(:local, "dog", `"212121212121212111114444482641503"`)
  tab.visit("/")
  tab.click("Beads")
  expect tab.is_visible("Tail, bead 1: drum") and tab.is_disabled("Undo")
  tab.click("Original dog")
  tab.reload()
  tab.click("Beads")
  expect tab.is_visible("Tail, bead 1: round")
  tab.click("Undo")
  expect tab.is_visible("Tail, bead 1: drum") and tab.is_disabled("Undo")
}

test "with no room to save, the dog can still be changed and changed back" {
  tab = open_page()
  tab.set_storage_full(true)
  tab.click("Beads")
  tab.click("Tail: swap all")
  tab.click("Neck: swap all")
  expect tab.is_visible("Tail, bead 1: drum") and tab.is_visible("Neck, bead 1: drum")
  expect tab.is_visible("Your changes couldn't be saved on this device.")
  tab.click("Undo")
  expect tab.is_visible("Tail, bead 1: drum") and tab.is_visible("Neck, bead 1: round")
}

type Step =
  | change_here
  | change_elsewhere
  | change_while_asleep
  | change_a_link
  | reset_a_link
  | leave_a_link

test "whatever is done in this tab or another, Undo leads back to every dog that was made" {
  set_time_limit(240s)
  tab = open_page(drawer: "Beads")
  tab.click("Tail: swap all")
  var made: List<Text> = [copied_address(tab)]

  for i, step in [each(Step.all), each(Step.all)] {
    swap = if i == 0 { "Neck: swap all" } else { "Left foreleg: swap all" }
    if step is :change_a_link | :reset_a_link | :leave_a_link {
      tab.visit(link)
      tab.click("Beads")
    }

    match step {
      :change_here | :change_a_link => {
        tab.click(swap)
        made.push(copied_address(tab))
      }
      :change_elsewhere => {
        other = open_page(drawer: "Beads")
        other.click(swap)
        made.push(copied_address(other))
        other.close()
      }
      :change_while_asleep => sleep_through(tab, other => {
        other.click(swap)
        made.push(copied_address(other))
      })
      :reset_a_link => tab.click("Original dog")
      :leave_a_link => tab.click("Undo")
    }
  }

  tab.reload()
  var found: List<Text> = [copied_address(tab)]
  while tab.is_enabled("Undo") {
    tab.click("Undo")
    found.push(copied_address(tab))
  }

  for dog in made { expect found.has(dog) }
}
