// What the naturalist hints, and what it costs.
import test_tabs { BrowserTab, css, role }

import ./playing {
  accept_hint, all_but_coffinfish, best, cough, earned, figures, finish, follow_button,
  follow_hints, hints_taken, hosts, marks, no_hint, notes, open_dinner, open_lunch, picked,
  settling_questions, speech, take_hint, true_lunch, type_keys, verdict,
}

with test_tabs

const first_hint = "Ask about the Anglerfish and the Coffinfish."
const one_hint = "You’ve taken 1 hint."

fn ringed(tab: BrowserTab) -> List<Text> { tab.texts(css(".hinted")) }

fn cited(tab: BrowserTab) -> List<Text> { tab.texts(css(".cited .shorthand")) }

test "the first hint is warned of, is paid for once, and suggests the solver's question" {
  tab = open_lunch()
  before = speech(tab)
  tab.click("Hint")
  expect tab.has_text(
    role(:dialog),
    "Each hint counts as a question for your stars, and a round with a hint earns two at most.",
  )
  tab.click("Keep going")
  expect speech(tab) == before and hints_taken(tab) == ""

  tab.click("Hint")
  tab.click(accept_hint)
  expect speech(tab)[0] == first_hint and hints_taken(tab) == one_hint and figures(tab)[0] == "0"
  expect ringed(tab) == ["Anglerfish", "Coffinfish"]
  tab.reload()
  tab.press("t")
  expect not tab.is_visible(accept_hint)
  expect speech(tab)[0] == first_hint and hints_taken(tab) == one_hint
  tab.click(follow_button)
  expect notes(tab) == ["A & C meet in S"] and figures(tab)[0] == "1"
}

test "she names a fish that's in a belly where it can't be, and Undo doesn't forget the hint" {
  tab = open_lunch()
  type_keys(tab, "a c q  a e q  d f q  d a p")
  words = "The Dragonfish can’t be directly inside the Anglerfish. See notes 2 and 3."
  expect take_hint(tab) == words and hosts(tab) == "---A--"
  expect ringed(tab) == ["Anglerfish", "Dragonfish"]
    and cited(tab) == ["A holds E", "D & F meet in E"]
  expect marks(tab) == ["Not drawn yet", "Not drawn yet", "Not drawn yet"]
  expect tab.texts(follow_button) == ["Take Dragonfish out"]
  tab.click(follow_button)
  expect hosts(tab) == "------" and ringed(tab).is_empty() and cited(tab).is_empty()
  tab.click("Undo")
  expect hosts(tab) == "---A--" and hints_taken(tab) == one_hint
  expect take_hint(tab) == words and hints_taken(tab) == one_hint
}

test "she names two fish whose places can't both be right, unless one is wrong by itself" {
  tab = open_lunch()
  type_keys(tab, "a c q  d f q  d b p  f b p")
  expect take_hint(tab)
    == "The Dragonfish and the Fangtooth can’t both be where they are. See note 2."
  expect ringed(tab) == ["Dragonfish", "Fangtooth"] and cited(tab) == ["D & F meet in E"]
  expect marks(tab) == ["Not drawn yet", "Your drawing contradicts this"]
  tab.click(follow_button)
  expect hosts(tab) == "-----B"
  type_keys(tab, "d e p  f d p")
  expect take_hint(tab) == "The Fangtooth can’t be directly inside the Dragonfish. See note 2."
  expect hints_taken(tab) == "You’ve taken 2 hints."
}

test "she names three fish whose places can't all be right, and none to spare" {
  tab = open_lunch()
  type_keys(tab, "a c q  d b q  d e p  e a p  a s p  c s p")
  expect take_hint(tab)
    == "The Anglerfish, the Dragonfish and the Eelpout can’t all be where they are. See note 2."
  tab.click(follow_button)
  expect hosts(tab) == "--SEA-"
}

test "a hint that places a fish costs the third star, in a second tab too" {
  (tab, other) = (open_lunch(), open_lunch())
  type_keys(tab, "{settling_questions}  {all_but_coffinfish}")
  expect take_hint(tab) == "Your notes put the Coffinfish directly inside the Swallower."
  expect ringed(tab) == ["Swallower", "Coffinfish"] and cited(tab).is_empty()
  tab.click(follow_button)
  expect take_hint(tab) == no_hint and tab.count(follow_button) == 0
  finish(other)
  expect verdict(other) == [
    "Dinner unpacked",
    "You asked 4 questions and took 1 hint, and the solver asked 8. You left nothing to chance.",
    "2 of 3 stars",
  ]
  expect best(other, "lunch") == "2 of 3 stars" and other.texts(css(".total")) == ["8", "4"]
}

test "being told that no hint is needed has no warning, and costs nothing" {
  tab = open_lunch()
  type_keys(tab, "{settling_questions}  {true_lunch}")
  tab.click("Hint")
  expect speech(tab)[0] == no_hint and hints_taken(tab) == ""
  finish(tab)
  expect verdict(tab)[0] == "You beat the solver!" and earned(tab) == "3 of 3 stars"
}

test "against a solver's 8, 8 questions and 4 hints get two stars, and a fifth hint gets one" {
  set_time_limit(2m)
  (hints, by_hand, stars) = each((4, "e a p  f e p", "2 of 3 stars"), (5, "f e p", "1 of 3 stars"))
  tab = open_lunch()
  type_keys(tab, "a c q  d e q  d f q  b d q  a d q  a b q  a e q  b e q")
  for drawn in ["S-----", "SE----", "SES---", "SESB--", "SESBA-"][..hints] {
    _ = take_hint(tab)
    tab.click(follow_button)
    expect hosts(tab) == drawn
  }

  type_keys(tab, by_hand)
  finish(tab)
  expect verdict(tab)[1].starts_with("You asked 8 questions and took {hints} hints, and the")
  expect earned(tab) == stars
}

test "a right gamble with a hint is still a lucky guess" {
  tab = open_lunch()
  _ = take_hint(tab)
  type_keys(tab, true_lunch)
  finish(tab, accept: "Gamble")
  expect verdict(tab)[0] == "A lucky guess" and earned(tab) == "2 of 3 stars"
}

test "her hints alone unpack a lunch" {
  set_time_limit(2m)
  tab = open_lunch()
  hints = follow_hints(tab)
  expect hints[5].starts_with("Your notes put the Coffinfish")
  expect hints[6].starts_with("Your notes put the Fangtooth")
  expect notes(tab) == [
    "A & C meet in S", "E holds D", "D & F meet in E", "B holds D", "A holds D", "A holds B",
    "A holds E", "E holds B",
  ]
  expect hosts(tab) == "SESBAE" and hints_taken(tab) == "You’ve taken 14 hints."
  finish(tab)
  expect verdict(tab)[0] == "Dinner unpacked" and earned(tab) == "1 of 3 stars"
}

test "her hints alone unpack a banquet" {
  set_time_limit(3m)
  tab = open_dinner("banquet-1", frame_rate: 2)
  expect follow_hints(tab).size == 31 and hosts(tab) == "ILSCSGCFDBCI"
  finish(tab)
  expect verdict(tab)[1]
    .starts_with("You asked 19 questions and took 31 hints, and the solver asked 19.")
}

test "a hint lets go of the picked fish, and stays until the player picks, moves or asks" {
  (keys, stays) = each(("escape q p o", true), ("e e", false), ("ctrl+z", false), ("s a q", false))
  tab = open_lunch()
  type_keys(tab, "b s p  d")
  expect take_hint(tab) == first_hint and picked(tab).is_empty()
  type_keys(tab, keys)
  expect (speech(tab)[0] == first_hint) == stays and tab.is_visible("Ask about these two") == stays
}

test "there's no hint once the round is over" {
  tab = open_lunch()
  expect tab.is_visible("Hint")
  for button in [cough, "Give up", "Skip"] {
    tab.click(button)
    tab.press("t")
    expect not tab.is_visible(accept_hint)
  }

  expect not tab.is_visible("Hint") and verdict(tab)[1].starts_with("You asked 0 questions, and")
}

test "How to play explains hints and their price, and keeps T from the game" {
  tab = open_lunch()
  tab.click("How to play")
  expect tab.has_text(role(:dialog), "If you’re stuck, press Hint.")
  expect tab.has_text(role(:dialog), "a round with a hint earns two at most.")
  tab.press("t")
  expect not tab.is_visible(accept_hint)
}
