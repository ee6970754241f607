// The marks beside the notes, and what the naturalist says of a drawing that isn't finished.
import test_tabs { open_tab, role }

import ./playing { ask, cough, figures, marks, notes, open_lunch, put, speech, type_keys }

with test_tabs

const tick = "Your drawing agrees"
const cross = "Your drawing contradicts this"
const undrawn = "Not drawn yet"

const approval = "Nothing there contradicts your notes."
const one_crossed = "That drawing contradicts 1 of your notes."
const ruled_out = "Taken together, your notes rule out that drawing."

test "a note is crossed when its answer is put inside one of its fish, until that's undone" {
  tab = open_lunch()
  ask(tab, "Dragonfish", "Fangtooth")
  put(tab, "Eelpout", "Dragonfish")
  expect marks(tab) == [cross] and speech(tab)[0] == one_crossed
  tab.click("Undo")
  expect marks(tab) == [undrawn] and speech(tab)[0] == approval
}

test "nothing can come between a fish and the belly that it's drawn in" {
  tab = open_lunch()
  ask(tab, "Anglerfish", "Eelpout")
  put(tab, "Eelpout", "Swallower")
  expect marks(tab) == [cross] and speech(tab)[0] == one_crossed
  put(tab, "Eelpout", "Barreleye")
  expect marks(tab) == [undrawn] and speech(tab)[0] == approval
}

test "a note is crossed when its answer is put beside one of its fish" {
  tab = open_lunch()
  ask(tab, "Dragonfish", "Fangtooth")
  put(tab, "Dragonfish", "Barreleye")
  expect marks(tab) == [undrawn]
  put(tab, "Eelpout", "Barreleye")
  expect marks(tab) == [cross]
}

test "a note that's half drawn is neither ticked nor crossed" {
  tab = open_lunch()
  ask(tab, "Dragonfish", "Fangtooth")
  put(tab, "Dragonfish", "Eelpout")
  expect marks(tab) == [undrawn] and speech(tab)[0] == approval
  put(tab, "Fangtooth", "Eelpout")
  expect marks(tab) == [tick] and speech(tab)[0] == approval
}

test "notes that each allow a drawing can rule it out together, and still do after a reload" {
  tab = open_lunch()
  ask(tab, "Anglerfish", "Eelpout")
  ask(tab, "Dragonfish", "Fangtooth")
  put(tab, "Dragonfish", "Anglerfish")
  objection: List<Text> = [ruled_out, "A fish already placed will have to move."]
  expect marks(tab) == [undrawn, undrawn] and speech(tab) == objection
  tab.reload()
  expect marks(tab) == [undrawn, undrawn] and speech(tab) == objection
  put(tab, "Dragonfish", "Eelpout")
  expect speech(tab)[0] == approval
}

test "ruling out a drawing at a banquet costs no question, and leaves the count alone" {
  tab = open_tab("/?dinner=banquet-841236")
  tab.set_frame_rate(2)
  type_keys(tab, "i a q  d a q")
  before = figures(tab)
  expect notes(tab) == ["I holds A", "D & A meet in L"]
  expect before[0] == "2" and before[2] == "12.7 billion"
  type_keys(tab, "i d p")
  expect marks(tab) == [undrawn, undrawn] and speech(tab)[0] == ruled_out
  expect figures(tab) == before
}

test "a wrong place isn't given away if the notes allow it" {
  tab = open_lunch()
  ask(tab, "Anglerfish", "Coffinfish")
  put(tab, "Coffinfish", "Barreleye")
  expect marks(tab) == [undrawn] and speech(tab)[0] == approval
}

test "both lists of notes are marked in the same way after the round" {
  tab = open_lunch()
  ask(tab, "Dragonfish", "Fangtooth")
  ask(tab, "Anglerfish", "Coffinfish")
  put(tab, "Eelpout", "Fangtooth")

  // The warning is about the fish in open water, even though a note is crossed.
  tab.click(cough)
  expect tab.has_text(role(:dialog), "has 5 fish in open water")
  tab.click("Give up")
  tab.click("Skip")
  expect marks(tab) == [cross, undrawn]
  tab.click(role(:tab, "The solver’s notes"))
  expect notes(tab)[..3] == ["A & C meet in S", "E holds D", "D & F meet in E"]
  expect marks(tab)[..3] == [undrawn, undrawn, cross]
}
