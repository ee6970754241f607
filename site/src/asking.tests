import test_tabs { css, role }

import ./playing { ask, figures, notes, open_lunch, pick, picked, speech }

with test_tabs

test "a dinner starts with everyone in view, nothing asked and 7^5 nestings" {
  tab = open_lunch()
  expect tab.count(css(".swimmer")) == 7 and notes(tab).is_empty()
  expect figures(tab) == ["0", "8", "16,807"]
  expect tab.attribute(role(:progressbar), "aria-valuenow") == "0"
}

test "the naturalist names the innermost fish that holds both, and it's lit up and noted" {
  tab = open_lunch()
  ask(tab, "Dragonfish", "Fangtooth")
  expect speech(tab)[0]
    == "The Eelpout is the innermost fish that holds both the Dragonfish and the Fangtooth."
  expect tab.texts(css(".answer")) == ["Eelpout"]
  expect tab.texts(css(".named")) == ["Dragonfish", "Fangtooth"]
  expect notes(tab) == ["D & F meet in E"] and picked(tab).is_empty()
}

test "when one fish holds the other, that's the answer, whichever is named first" {
  tab = open_lunch()
  ask(tab, "Dragonfish", "Anglerfish")
  expect speech(tab)[0] == "The Anglerfish holds the Dragonfish, though perhaps not directly."
  ask(tab, "Eelpout", "Fangtooth")
  expect notes(tab) == ["A holds D", "E holds F"]
}

test "a repeated question is free, and so is one that names the swallower" {
  tab = open_lunch()
  ask(tab, "Anglerfish", "Coffinfish")
  ask(tab, "Coffinfish", "Anglerfish")
  expect speech(tab)[1] == "You knew that already, so I shan’t count it."
  ask(tab, "Swallower", "Eelpout")
  expect speech(tab)[0] == "The Swallower holds the Eelpout, though perhaps not directly."
  expect figures(tab)[0] == "1" and notes(tab) == ["A & C meet in S"]
}

// The counts in these tests came from a separate program, which tried all 16,807 nestings.
test "each answer narrows the count, down to one" {
  tab = open_lunch()
  ask(tab, "Dragonfish", "Fangtooth")
  ask(tab, "Anglerfish", "Eelpout")
  expect figures(tab) == ["2", "8", "103"]
  expect tab.attribute(role(:progressbar), "aria-valuenow") == "52"
  expect (tab.attribute(css(".certainty div"), "style") else "").contains("52.3")
  ask(tab, "Coffinfish", "Barreleye")
  ask(tab, "Barreleye", "Dragonfish")
  ask(tab, "Barreleye", "Fangtooth")
  expect figures(tab) == ["5", "8", "1"]
  expect speech(tab)[1] == "That settles it. Only one nesting fits your notes."
}

test "a question that the notes already implied still counts, and she says so" {
  tab = open_lunch()
  ask(tab, "Anglerfish", "Eelpout")
  ask(tab, "Eelpout", "Dragonfish")
  expect speech(tab)[1] == "That leaves 787 possible nestings."
  ask(tab, "Anglerfish", "Dragonfish")
  expect speech(tab)[1] == "Your notes had implied as much, I’m afraid."
  expect figures(tab) == ["3", "8", "787"]
}

test "asking takes two fish: a second press lets one go, and a third fish replaces the oldest" {
  tab = open_lunch()
  pick(tab, "Eelpout")
  expect tab.is_disabled("Ask") and picked(tab) == ["Eelpout"]
  pick(tab, "Eelpout")
  expect picked(tab).is_empty()
  for name in ["Eelpout", "Anglerfish", "Barreleye"] { pick(tab, name) }
  expect tab.is_enabled("Ask") and picked(tab) == ["Anglerfish", "Barreleye"]
}

test "pointing at a note lights up its fish" {
  tab = open_lunch()
  ask(tab, "Dragonfish", "Fangtooth")
  ask(tab, "Coffinfish", "Fangtooth")
  expect tab.texts(css(".answer")) == ["Swallower"]
  tab.hover(css(".notes li:first-child"))
  expect tab.texts(css(".answer")) == ["Eelpout"]
}

test "she says who has been picked, and goes back to her opening words once both are let go" {
  opening: List<Text> = [
    "The swallower ate all 6 of these fish. Some had already dined.",
    "Pick any two, and I’ll name the innermost fish that is or contains both.",
  ]
  tab = open_lunch()
  expect speech(tab) == opening
  pick(tab, "Eelpout")
  expect speech(tab) == ["The Eelpout, and who else?", "Pick a second fish."]
  pick(tab, "Anglerfish")
  expect speech(tab) == [
    "The Eelpout and the Anglerfish.",
    "Shall I name the innermost fish that is or contains both?",
  ]
  for name in ["Eelpout", "Anglerfish"] { pick(tab, name) }
  expect speech(tab) == opening
}
