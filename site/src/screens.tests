// How the page fits windows of each size.
import test_tabs { BoundingBox, BrowserTab, css, role }

import ./playing {
  cough, follow_button, give_up, open_dinner, open_lunch, pick, prospect, ruled_out, settle, speech,
  start_coughing, take_hint, true_lunch, type_keys,
}

with test_tabs

test "a banquet fits a phone, with every fish and the Ask button on the first screen" {
  tab = open_dinner("banquet-1", window: (360, 740))
  expect tab.attribute(css("#tank"), "viewBox") == "0 0 440 580"
  pick(tab, "Hatchetfish")
  pick(tab, "Lanternfish")
  for box in tab.bounding_boxes(css(".swimmer, .offers button")) {
    expect box.x >= 0.0 and box.x + box.width <= 360.0 and box.y + box.height <= 740.0
    expect box.width >= 44.0 and box.height >= 40.0
  }

  tab.click("Ask")
  expect not tab.overflows_horizontally(css("html, .notes"))
  start_coughing(tab, accept: "Give up")
  settle()
  expect tab.bounding_box(css("#tank")).y >= 0.0
  tab.click("Skip")
  expect not tab.overflows_horizontally(css("html, .notes"))

  tab.resize(1280, 800)
  settle()
  expect tab.attribute(css("#tank"), "viewBox") == "0 0 960 620"
}

test "the tank holds still while the naturalist's words and buttons change" {
  tab = open_lunch()
  tab.resize(each(390, 768, 1024, 1180, 1440), 800)
  whole = tab.bounding_box(css(".deep")).height
  sea = tab.bounding_box(css(".sea")).height
  for key in ["d", "f", "q"] {
    tab.press(key)
    expect tab.bounding_box(css(".deep")).height == whole
      and tab.bounding_box(css(".sea")).height == sea
  }
}

test "a long answer and its objection are on a small phone's first screen, with nothing over them" {
  set_time_limit(2m)
  (width, height) = each((320, 568), (360, 640), (375, 667), (430, 740), (431, 740), (1180, 700))
  tab = open_dinner("banquet-841236", window: (width, height), frame_rate: 2)
  (whole, sea) = (tab.bounding_box(css(".deep")), tab.bounding_box(css(".sea")))
  type_keys(tab, "i d p  i a q")

  // It's free the second time.
  for _ in 0..2 {
    type_keys(tab, "d a q")
    expect speech(tab)[1].ends_with(ruled_out)
    words = tab.bounding_box(css(".speech"))
    expect words.y >= sea.y + sea.height and words.y + words.height <= F64(height)
    expect tab.bounding_boxes(css(".portrait, .ask")).all(box => not box.overlaps(words))
    expect not tab.overflows_horizontally(css("html, .naturalist, .speech"))

    // The tank holds still. Only the narrowest phones have to make room below it.
    expect tab.bounding_box(css(".sea")) == sea
    if width >= 360 { expect tab.bounding_box(css(".deep")) == whole }
  }
}

// Returns how much of the tank the hint leaves in view.
pub fn expect_hint_on_first_screen(tab: BrowserTab, width: Int, height: Int) -> F64 {
  (words, button) = (tab.bounding_box(css(".speech")), tab.bounding_box(follow_button))
  expect tab.bounding_box(css("h1")).y >= 0.0 and not words.overlaps(button)
  for box in [words, button] {
    expect box.x >= 0.0 and box.x + box.width <= F64(width)
    expect box.y >= 0.0 and box.y + box.height <= F64(height)
  }

  expect not tab.overflows_horizontally(css("html, .naturalist, .speech, .paper"))
  tab.bounding_box(css(".naturalist")).y - tab.bounding_box(css(".sea")).y
}

test "a hint about three fish is on a small phone's first screen, under the whole tank" {
  tab = open_lunch()
  tab.resize(320, 568)
  sea = tab.bounding_box(css(".sea"))
  type_keys(tab, "a c q  d b q  d e p  e a p  a s p  c s p")
  expect take_hint(tab).starts_with("The Anglerfish, the Dragonfish and the Eelpout can’t all")
  expect expect_hint_on_first_screen(tab, 320, 568) == sea.height
  expect tab.bounding_box(css(".sea")) == sea
}

test "a hint about eleven fish is on the first screen too, and leaves most of the tank in view" {
  set_time_limit(2m)
  (width, height) = each((320, 568), (360, 640), (431, 740), (768, 600), (1180, 700))
  tab = open_dinner("banquet-1", window: (width, height), frame_rate: 2)
  sea = tab.bounding_box(css(".sea"))

  // The Icefish holds the Anglerfish, and is drawn eleven bellies down inside it.
  type_keys(
    tab,
    "i a q  i b p  b c p  c d p  d e p  e f p  f g p  g h p  h j p  j k p  k l p  l a p",
  )
  expect take_hint(tab).split(',').list().size == 10
  expect expect_hint_on_first_screen(tab, width, height) > 0.7 * sea.height
}

test "the Hint button covers no victim" {
  set_time_limit(2m)
  tab = open_dinner(each("snack-1", "lunch-1", "supper-1", "banquet-1"), is_still: true)
  for keys in ["", "a s p  b a p  c b p"] {
    type_keys(tab, keys)
    for width in [320, 600, 601, 1001, 1440] {
      tab.resize(width, 568)
      settle()
      button = tab.bounding_box(role(:button, "Hint"))
      expect tab.bounding_boxes(css(".swimmer:not(#fish-0)")).all(box => not box.overlaps(button))
    }
  }
}

test "what a cough is worth is readable just above its button, and covers nothing" {
  set_time_limit(2m)
  tab = open_lunch()

  // The directions are showing at first. Then there are notes, and the line is at its longest.
  for keys in ["", "a b q  a c q  a d q  a e q  a f q  b c q  b e q  b f q  c d q  {true_lunch}"] {
    type_keys(tab, keys)
    for (width, height) in [(320, 568), (768, 600), (1001, 568), (1280, 800)] {
      tab.resize(width, height)
      (line, button) = (tab.bounding_box(css(".prospect")), tab.bounding_box(cough))
      expect 0.0 <= button.y - (line.y + line.height) <= 16.0 and line.height >= 32.0
      expect tab.bounding_boxes(css(".notes, .directions, button"))
        .all(box => not box.overlaps(line))
      expect not tab.overflows_horizontally(css("html, .paper, .prospect"))
      paper = tab.bounding_box(css(".paper"))
      expect button.y + button.height <= paper.y + paper.height
    }
  }

  expect prospect(tab).ends_with("or none. 2 stars allow 3 more questions or hints.")
}

test "the directions stay together at the top of a tall notebook" {
  tab = open_lunch()
  before = tab.bounding_boxes(css(".directions li"))
  tab.resize(1280, 1200)
  expect tab.bounding_boxes(css(".directions li")) == before
}

test "a note's mark shows on a screen that's 320 pixels wide" {
  tab = open_lunch()
  tab.resize(320, 640)
  type_keys(tab, "d f q")
  expect not tab.overflows_horizontally(css(".notes"))
}

// At the usual font, the layout changes between each of these widths and the next pixel up.
// style.css says why.
const switches: List<Int> = [359, 374, 430, 600, 754, 768, 1000, 1146]

const widths: List<Int> = [320, 339] + switches.flat_map(width => [width, width + 1])

fn boxes_at(tab: BrowserTab, width: Int) -> List<BoundingBox> {
  tab.resize(width, 700)
  tab.bounding_boxes(css("[aria-label='New dinner'], .speech, .tag, .offers .segmented"))
}

// One more pixel of window only stretches a box by that pixel, unless the layout changes there.
fn has_switch_at(tab: BrowserTab, width: Int) -> Bool {
  (narrower, wider) = (boxes_at(tab, width), boxes_at(tab, width + 1))
  List.filled_by(wider.size, at => (wider[at].width - narrower[at].width).abs()).any(it => it > 2.0)
}

test "the layout changes at each width that's listed, and not at the one before it" {
  set_time_limit(2m)
  (hinting, over) = (open_lunch(), open_dinner("lunch-2"))
  type_keys(hinting, "d f q")
  _ = take_hint(hinting)
  give_up(over)
  for width in switches {
    expect [hinting, over].any(tab => has_switch_at(tab, width))
    expect not [hinting, over].any(tab => has_switch_at(tab, width - 1))
  }
}

fn expect_fit(tab: BrowserTab, parts: Str) {
  for width in widths {
    tab.resize(width, 700)
    expect not tab.overflows_horizontally(css(parts))
  }
}

test "nothing runs off the side of the notebook or the help, at any width from 320 pixels" {
  set_time_limit(2m)
  tab = open_lunch()
  tab.click(css("#meal-banquet"))
  type_keys(tab, "a b q  c d q  e f q  g h q  h l")
  expect_fit(tab, "html, .paper, .figures, .notes, .offers")
  give_up(tab)
  tab.click(role(:tab, "The solver’s notes"))
  expect_fit(tab, "html, .paper, .notes, .offers, .next")
  tab.click("How to play")
  expect_fit(tab, "dialog, dialog li")
}

test "every button after the cough is whole on a small phone, and Watch again can be tapped" {
  (width, height) = each((320, 568), (344, 700), (360, 640))
  tab = open_dinner("banquet-1", window: (width, height), has_touch: true)
  give_up(tab)
  for (frame, names) in [
    (".deep", "Watch again,Set free,The truth,Your drawing"),
    (".paper", "Challenge a friend,Another banquet"),
  ] {
    edges = tab.bounding_box(css(frame))
    for name in names.split(',') {
      box = tab.bounding_box(role(:button, name))
      expect edges.x <= box.x and box.x + box.width <= edges.x + edges.width
    }
  }

  expect not tab.overflows_horizontally(css("html, .offers button, .next button"))
  again = tab.bounding_box("Watch again")
  tab.tap("Watch again")
  expect tab.is_visible("Skip")

  // Otherwise a double tap on Skip would start the coughing over.
  expect tab.bounding_box("Skip").x > again.x + again.width
}
