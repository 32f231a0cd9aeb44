// What the page tests share: opening the page, using it, and reading it back.
import json
import test_tabs { BrowserTab, becomes_true, css, open_blank_tab, wait }
import ./drawing/paths
import ./faints/faint { Faint }
import ./physics/geometry { Vector }
import ./rules/plate { Press }
import ./rules/rig { classic }
import ./tricks/kept { Kept }
import ./tricks/recording { picture_of }
import ./tricks/trick { Trick }

// Sound needs Chromium, which is much slower than the simulated browser, so it's off unless you
// ask. A lower frame rate is quicker too, and 30 is just enough for the toy to keep time.
pub fn open_page(
  address: Str = "/",
  browser: Str = "tab",
  has_sound: Bool = false,
  frame_rate: Int? = none,
  drawer: Str? = none,
) -> BrowserTab {
  tab = open_blank_tab(browser: browser)
  if not has_sound { tab.store(:local, "sound", "false") }
  tab.visit(address)
  if frame_rate is some(rate) { tab.set_frame_rate(rate) }
  if drawer is some(name) { tab.click(name) }
  tab
}

pub fn open_tricks(address: Str = "/", browser: Str = "tab") -> BrowserTab {
  open_page(address: address, browser: browser, frame_rate: 30, drawer: "Tricks")
}

// A touch screen has larger words and controls than a small window does.
pub fn open_phone(width: Int, height: Int) -> BrowserTab {
  tab = open_blank_tab()
  tab.add_touch_screen()
  tab.resize(width, height)
  tab.set_frame_rate(10)
  tab.store(:local, "sound", "false")
  tab.visit("/")
  tab
}

pub fn hold_key(tab: BrowserTab, key: Str, time: Duration) {
  tab.key_down(key)
  wait(time)
  tab.key_up(key)
}

// Turns on "Stay down", and gives the keys to the map.
pub fn latch(tab: BrowserTab) {
  tab.click("Stay down")
  tab.focus(css("#pad"))
}

// Latches the plate where this key presses it, and gives the dog some time to fall.
pub fn stay_down(tab: BrowserTab, key: Str, time: Duration) {
  latch(tab)
  tab.press(key)
  wait(time)
}

// These are the numbers of some of the drawing's parts.
pub const head = 19
pub const tail_tip = 24
pub const chest = 25
pub const belly = 26
pub const rump = 27
pub const nose = 39

// A part's path, on the toy or in some other picture of a dog.
pub fn outline(tab: BrowserTab, part: Int, within: Str = "#toy") -> Text {
  tab.attribute(css("{within} [data-part='{part}'] .outline"), "d") else panic("not drawn")
}

pub fn outlines(tab: BrowserTab) -> List<Text> { List.filled_by(25, bead => outline(tab, bead)) }

pub fn middle(tab: BrowserTab, part: Int, within: Str = "#toy") -> Vector {
  paths.middle(outline(tab, part, within: within))
}

// How far above the middle of the lid a part's top is drawn, in millimeters.
pub fn height(tab: BrowserTab, part: Int) -> F64 {
  var top = F64.min_value()
  for point in paths.points(outline(tab, part)) { top = max(top, -point.y) }

  top
}

pub fn is_standing(tab: BrowserTab) -> Bool {
  height(tab, head) > 95.0 and height(tab, rump) > 64.0 and height(tab, tail_tip) > 95.0
}

// How much of a string is drawn bare between beads, in millimeters on the paper.
pub fn bare_length(tab: BrowserTab, string: Str) -> F64 {
  var length = 0.0
  for place in 1..=tab.count(css("#toy > g > *")) {
    thread = css("#toy > g > :nth-child({place}) > .thread.string-{string}")
    if tab.count(thread) == 0 { continue }
    ends = paths.points(tab.attribute(thread, "d") else panic("not drawn"))
    for i in 1..ends.size { length += (ends[i] - ends[i - 1]).length() }
  }

  length
}

// The gauges are for the left and right foreleg, the left and right hind leg, the neck and the
// tail.
pub fn slacks(tab: BrowserTab) -> Text { tab.texts(css(".gauge .amount")).join(", ") }

pub const all_taut = "taut, taut, taut, taut, taut, taut"
pub const bowing = "16.7 mm, 16.7 mm, taut, taut, 20.6 mm, taut"
pub const sitting = "taut, taut, 16.7 mm, 16.7 mm, taut, 20.6 mm"
pub const all_slack = "20.0 mm, 20.0 mm, 20.0 mm, 20.0 mm, 20.0 mm, 20.0 mm"

// Where the map shows the press, if there's one: how far forward, and how far to the right.
pub fn thumb(tab: BrowserTab) -> (Int, Int)? {
  if tab.count(css(".thumb")) == 0 { return none }
  place =
    ["cx", "cy"].map(name => tab.attribute(css(".thumb"), name)?.to_int() else panic("no {name}"))
  (place[0], place[1])
}

// The spots round the lid only move when the toy turns.
pub fn lid_spots(tab: BrowserTab) -> Text {
  tab.attribute(css(".spots"), "d") else panic("not drawn")
}

// The caption's lines, as in "Watch: Deep bow" or "Deep bow!".
pub fn caption(tab: BrowserTab) -> Text { tab.texts(css(".caption p > *")).join(": ") }

// The faints that have been earned, if their drawer is open.
pub fn earned(tab: BrowserTab) -> List<Text> { tab.texts(css(".album .found")) }

// The furthest that any part gets from where it is now in half a second.
pub fn furthest_move(tab: BrowserTab) -> F64 {
  start = List.filled_by(tab.count(css("#toy [data-part]")), part => middle(tab, part))
  var furthest = 0.0
  for _ in 0..5 {
    wait(100ms)
    for part, was in start { furthest = max(furthest, (middle(tab, part) - was).length()) }
  }

  furthest
}

pub fn is_still(tab: BrowserTab) -> Bool {
  before = outlines(tab)
  wait(200ms)
  outlines(tab) == before
}

// The shelf's tiles, from first to last.
pub fn names(tab: BrowserTab) -> List<Text> { tab.texts(css(".shelf .trick-name")) }
pub fn lengths(tab: BrowserTab) -> List<Text> { tab.texts(css(".shelf .length")) }

pub fn record(tab: BrowserTab, key: Str = "space", time: Duration = 200ms) {
  tab.click("Record")
  expect becomes_true(1s, () => tab.is_visible("Press to begin"))
  hold_key(tab, key, time)
  tab.click("Stop")
}

pub fn tile(name: Str) -> Text { css(".shelf .trick-name", text: name) }

pub fn retitle(tab: BrowserTab, from: Str, to: Str) {
  tab.click("Rename {from}")
  tab.type("Name", to)
  tab.press("enter")
}

// Saves these faints as the ones that have been earned, as another tab would.
pub fn stock_album(tab: BrowserTab, faints: [Faint]) {
  tab.store(:local, "faints", "\{\"names\":{json.encode(faints.map(it => Text(it.name)))}}")
}

// Saves tricks 1 to `count`, as another tab would. Each is a step longer than the last.
pub fn stock(tab: BrowserTab, count: Int, is_heard: Bool = true) {
  for number in 1..=count {
    thumbs = List.filled(number, some(Press.on(:center)))
    trick = Trick { name: "Trick {number}", rig: classic, thumbs }
    item = Kept { id: "{number}", place: number, trick }
    tab.store(:unsent, "trick/{number}", item.write(), is_heard: is_heard)
    tab.store(:unsent, "trick-picture/{number}", json.encode(picture_of(trick)), is_heard: is_heard)
  }
}

// Copies the link to a trick on the shelf, or else to the dog that's on show. This leaves off the
// site, which isn't the same in every test browser.
pub fn copied_address(tab: BrowserTab, trick: Str? = none) -> Text {
  tab.click(if trick is some(name) { "Copy link to {name}" } else { "Copy link" })
  link = tab.copied() else panic("nothing was copied")
  expect link.starts_with("http") and link.size <= 8000
  "/{link.cut_text("://").1?.cut('/').1 else panic("no site")}"
}
