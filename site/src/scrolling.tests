// How the list of notes scrolls to a cited note, and back to a new one.
import test_tabs { BrowserTab, css }

import ./playing {
  accept_hint, follow_button, follow_hints, open_dinner, prospect, settle, speech, take_hint,
  type_keys,
}
import ./screens { expect_hint_on_first_screen }

with test_tabs

// Whether the list is scrolled so that all of this note shows. Its place may be off by part of a
// pixel, since a list scrolls by whole ones.
fn is_in_view(tab: BrowserTab, number: Int) -> Bool {
  (list, note) =
    (tab.bounding_box(css(".notes")), tab.bounding_box(css(".notes li:nth-child({number})")))
  list.y <= note.y and note.y + note.height < list.y + list.height + 1.0
}

test "the list scrolls to a cited note each time that she cites it, and back for a new note" {
  set_time_limit(2m)
  tab = open_dinner("banquet-1", window: (1280, each(800, 400)))
  type_keys(tab, "a b q  c g q  g f q  f c p")
  for other in "c d e f g h i j k l".words() { type_keys(tab, "a {other} q") }
  for other in "d e h i j k l".words() { type_keys(tab, "b {other} q") }
  for _ in 0..2 {
    tab.scroll_by(css(".notes"), 0.0, 1000.0)
    settle()
    expect is_in_view(tab, 20) and not is_in_view(tab, 3)
    heading = tab.bounding_box(css("h1"))
    tab.press("t")
    if tab.is_visible(accept_hint) { tab.click(accept_hint) }
    settle()
    expect speech(tab)[1] == "See notes 3 and 8." and is_in_view(tab, 3)
    expect tab.bounding_box(css("h1")) == heading
  }

  tab.click(follow_button)
  settle()
  expect is_in_view(tab, 3)
  type_keys(tab, "d i q")
  settle()
  expect is_in_view(tab, 21)
}

test "a cited note stays in view when a round's first hint makes the list shorter" {
  set_time_limit(2m)
  tab = open_dinner("banquet-1", window: (1280, 780))
  type_keys(tab, "a b q  c g q  g f q  f c p")
  for other in "c d e h i j k l".words() { type_keys(tab, "a {other} q") }
  for other in "d e i".words() { type_keys(tab, "b {other} q") }
  settle()
  expect is_in_view(tab, 2) and not is_in_view(tab, 1)
  expect take_hint(tab).ends_with("See notes 2 and 3.")
  settle()
  expect is_in_view(tab, 2)
}

test "after her hints have unpacked a banquet, a cited note comes into view and the page stays put" {
  set_time_limit(4m)
  tab = open_dinner("banquet-1", window: (1280, 800), frame_rate: 2)
  _ = follow_hints(tab)
  expect prospect(tab) == "Coughing now earns 1 star."
  type_keys(tab, "f c p")
  expect not is_in_view(tab, 3)
  expect take_hint(tab)
    == "The Fangtooth can’t be directly inside the Coffinfish. See notes 3 and 14."
  settle()
  expect is_in_view(tab, 3)

  tab.resize(320, 568)
  settle()
  _ = take_hint(tab)
  settle()
  _ = expect_hint_on_first_screen(tab, 320, 568)
}
