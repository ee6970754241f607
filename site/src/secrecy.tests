// Until the round is over, the page shows no more of the dinner than the notes and the solver's
// score.
import test_tabs { BoundingBox, BrowserTab, css }

import ./playing { cough, open_dinner, pick_both, speech, take_hint, type_keys }
import ./rules/clues { Question, consult }
import ./rules/dinner { Dinner, Meal, highest_number }
import ./rules/solver { solve }

with test_tabs

const questions = [Question { first: 1, second: 2 }, Question { first: 3, second: 4 }]

// A dinner with the same answers and the same score, in which most fish have another host.
fn twin_of(dinner: Dinner) -> Dinner {
  secret = dinner.deal()
  score = solve(secret).size
  for number in 1..=highest_number {
    twin = Dinner { meal: dinner.meal, number }
    other = twin.deal()
    moved = secret.everyone().count(fish => other.hosts[fish] != secret.hosts[fish])
    is_alike = questions.all(it => consult(other, it) == consult(secret, it))
    if is_alike and 2 * moved > dinner.meal.victims and solve(other).size == score { return twin }
  }

  panic("{dinner.code()} has no twin")
}

// All that a player could see or hear, but for the address.
data Look { lines: List<Text>, texts: List<Text>, fish: List<Text?>, boxes: List<BoundingBox> }

fn look_of(tab: BrowserTab) -> Look {
  var fish = List<Text?>()
  for number in 0..tab.count(css(".swimmer")) {
    for name in ["class", "style", "transform", "aria-description"] {
      fish.push(tab.attribute(css("#fish-{number}"), name))
    }
  }

  Look {
    lines: tab.screen().lines()[1..].map(line => Text(line)),
    texts: tab.texts(css("body")) + [tab.title()],
    fish,
    boxes: tab.bounding_boxes(css("#tank > *, .ring, button, li, p, dd, .certainty div")),
  }
}

// Every title, label and tooltip at or below an element. A tab reads the attributes of only one
// element at a time, so this is too slow for each step.
fn labels_in(tab: BrowserTab, path: Str) -> List<Text?> {
  var labels = ["title", "aria-label", "data-tip"].map(name => tab.attribute(css(path), name))
  labeled = ":is([title], [aria-label], [data-tip])"
  for place in 1..=tab.count(css("{path} > *")) {
    child = "{path} > :nth-child({place})"
    if tab.count(css("{child}{labeled}, {child} {labeled}")) > 0 {
      labels.extend(labels_in(tab, child))
    }
  }

  labels
}

fn in_both(tabs: [BrowserTab], step: fn(BrowserTab)) {
  for tab in tabs { step(tab) }
  expect look_of(tabs[0]) == look_of(tabs[1])
}

test "two dinners with the same answers look the same, though one is drawn rightly and one wrongly" {
  set_time_limit(3m)
  dinner = Dinner { meal: each(Meal.all), number: 1 }
  tabs = [dinner, twin_of(dinner)].map(
    it => open_dinner(it.code(), is_still: true, frame_rate: 2, browser: it.code())
  )
  for question in questions {
    in_both(tabs, tab => pick_both(tab, question.first, question.second))
    in_both(tabs, tab => tab.press("q"))
  }

  // These two questions are free.
  in_both(tabs, tab => type_keys(tab, "b a q"))
  in_both(tabs, tab => type_keys(tab, "s c q"))
  in_both(tabs, tab => tab.hover(css(".notes li:first-child")))
  in_both(tabs, tab => _ = take_hint(tab))
  for fish, drawn in dinner.deal().hosts {
    host = drawn else continue
    in_both(tabs, tab => pick_both(tab, fish, host))
    in_both(tabs, tab => tab.press("p"))
  }

  // An answer brings no objection to the wrong drawing, since the notes allow it.
  in_both(tabs, tab => type_keys(tab, "a b q"))
  in_both(tabs, tab => tab.press("ctrl+z"))
  in_both(tabs, tab => tab.press("t"))
  in_both(tabs, tab => tab.press("ctrl+shift+z"))

  // Nor does a hint tell the wrong drawing from the right one.
  in_both(tabs, tab => tab.press("t"))
  expect labels_in(tabs[0], "body") == labels_in(tabs[1], "body")
  in_both(tabs, tab => tab.reload())
  in_both(tabs, tab => tab.click(cough))

  for tab in tabs { tab.click("Gamble") }
  expect look_of(tabs[0]) != look_of(tabs[1])
  for tab in tabs { tab.click("Skip") }
  expect speech(tabs[0])[1] == "You had every fish in the right belly."
  expect speech(tabs[1])[1].ends_with("in the wrong place.")
}
