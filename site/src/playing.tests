// Steps and readings that the page's tests share.
import test_tabs { BrowserTab, css, open_blank_tab, role, wait }

import ./picture/species { initial_of }
import ./rules/nesting { Fish }

// Opens a dinner's link, or the page with no link. `saved` is the diary that the browser starts
// with. Every frame has to be run, so a long test wants a low rate.
pub fn open_dinner(
  code: Str?,
  window: (Int, Int)? = none,
  has_touch: Bool = false,
  is_still: Bool = false,
  frame_rate: Int = 5,
  browser: Str = "tab",
  saved: Str? = none,
) -> BrowserTab {
  tab = open_blank_tab(browser: browser)
  if has_touch { tab.add_touch_screen() }
  if window is some((width, height)) { tab.resize(width, height) }
  if is_still { tab.set_reduced_motion(true) }
  if saved is not none { tab.store(:local, diary_key, saved) }
  tab.set_frame_rate(frame_rate)
  tab.visit(if code is some(dinner) { "/?dinner={dinner}" } else { "/" })
  tab
}

// In this dinner the Swallower holds the Anglerfish and the Coffinfish. Inside the Anglerfish is
// the Eelpout, which holds the Barreleye and the Fangtooth. The Barreleye holds the Dragonfish.
pub fn open_lunch() -> BrowserTab { open_dinner("lunch-1") }

// Waits for the fish to reach their places.
pub fn settle() { wait(1s) }

pub fn pick(tab: BrowserTab, name: Str) { tab.click(role(:button, name)) }

pub fn ask(tab: BrowserTab, first: Str, second: Str) {
  pick(tab, first)
  pick(tab, second)
  tab.click("Ask")
}

pub fn type_keys(tab: BrowserTab, keys: Str) {
  for key in keys.words() { tab.press(key) }
}

pub fn pick_both(tab: BrowserTab, first: Fish, second: Fish) {
  for fish in [first, second] { tab.press(initial_of(fish).lower_ascii()) }
}

pub fn picked(tab: BrowserTab) -> List<Text> { tab.texts(css(".swimmer[aria-pressed=true]")) }

pub fn speech(tab: BrowserTab) -> List<Text> { tab.texts(css(".speech p")) }

// The questions asked, the solver's score and the number of nestings that fit.
pub fn figures(tab: BrowserTab) -> List<Text> { tab.texts(css(".figures dd")) }

pub fn best(tab: BrowserTab, meal: Str) -> Text { tab.name_of(css("#meal-{meal} .stars")) }

pub fn earned(tab: BrowserTab) -> Text { tab.name_of(css("aside .stars")) }

// The results' heading, summary and stars.
pub fn verdict(tab: BrowserTab) -> List<Text> {
  tab.texts(css("aside h2, .summary")) + [earned(tab)]
}

pub fn hints_taken(tab: BrowserTab) -> Text { tab.texts(css(".hints-taken")).join("") }

// The line that says what a cough is worth.
pub fn prospect(tab: BrowserTab) -> Text { tab.texts(css(".prospect")).join("") }

// Presses Hint, accepts the warning if there's one, and returns what she says.
pub fn take_hint(tab: BrowserTab) -> Text {
  tab.click("Hint")
  if tab.is_visible(accept_hint) { tab.click(accept_hint) }
  speech(tab).join(" ").trim()
}

// Presses nothing but Hint and its button, and returns each hint.
pub fn follow_hints(tab: BrowserTab) -> List<Text> {
  var hints = List<Text>()
  loop {
    hint = take_hint(tab)
    if hint == no_hint { return hints }
    hints.push(hint)
    tab.click(follow_button)
  }
}

pub fn notes(tab: BrowserTab) -> List<Text> { tab.texts(css(".shorthand")) }

pub fn marks(tab: BrowserTab) -> List<Text> {
  List.filled_by(
    tab.count(css(".mark")),
    index => tab.name_of(css("li:nth-child({index + 1}) .mark")),
  )
}

pub fn put(tab: BrowserTab, name: Str, host: Str) {
  pick(tab, name)
  pick(tab, host)
  tab.click("Put {name} in {host}")
  settle()
}

// Ends the round. `accept` is the button that accepts the warning, if one is due.
pub fn start_coughing(tab: BrowserTab, accept: Str? = none) {
  tab.click(cough)
  if accept is some(button) { tab.click(button) }
}

// Ends the round, and goes straight to its results, which the coughing holds back.
pub fn finish(tab: BrowserTab, accept: Str? = none) {
  start_coughing(tab, accept: accept)
  expect tab.count(css(".summary")) == 0
  tab.click("Skip")
}

pub fn give_up(tab: BrowserTab) { finish(tab, accept: "Give up") }

// This leaves the pointer where it is.
pub fn give_up_by_keys(tab: BrowserTab) {
  for button in [cough, "Give up", "Skip"] { tab.press_in(button, "enter") }
}

// The initial of each victim's host, as a screen reader hears it, with "-" for open water.
pub fn hosts(tab: BrowserTab) -> Text {
  var initials = ""
  for fish in 1..tab.count(css(".swimmer")) {
    place = tab.attribute(css("#fish-{fish}"), "aria-description") else ""
    initials += (place.strip_prefix("inside the ") else "-").first_bytes(1)
  }

  initials
}

// Draws the lunch as it really is.
pub fn draw_lunch(tab: BrowserTab) {
  put(tab, "Dragonfish", "Barreleye")
  put(tab, "Barreleye", "Eelpout")
  put(tab, "Fangtooth", "Eelpout")
  put(tab, "Eelpout", "Anglerfish")
  put(tab, "Anglerfish", "Swallower")
  put(tab, "Coffinfish", "Swallower")
}

// These five questions leave only the true nesting.
pub fn pin_down_lunch(tab: BrowserTab) {
  ask(tab, "Dragonfish", "Fangtooth")
  ask(tab, "Anglerfish", "Eelpout")
  ask(tab, "Coffinfish", "Barreleye")
  ask(tab, "Barreleye", "Dragonfish")
  ask(tab, "Barreleye", "Fangtooth")
}

// These keys ask about the lunch. Eleven nestings fit three answers, and only one fits all four.
pub const three_questions = "d b q  b f q  e a q"
pub const settling_questions = "{three_questions}  a c q"

// These draw the lunch as it really is, without the Coffinfish and with it.
pub const all_but_coffinfish = "a s p  e a p  b e p  f e p  d b p"
pub const true_lunch = "{all_but_coffinfish}  c s p"

pub const ruled_out = "Taken together, your notes rule out that drawing."
pub const no_hint = "You need no hint. Make the swallower cough!"
pub const accept_hint = role(:button, "Take a hint")
pub const cough = "Make the swallower cough"
pub const diary_key = "who-swallowed-whom"

// This does as a hint says.
pub const follow_button = css(".moves button")
