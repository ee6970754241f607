// The marks beside the notes, and what the naturalist says of a drawing that isn't finished.
import random
import test_tabs { BrowserTab, css, role }

import ./playing {
  ask, cough, figures, marks, notes, open_dinner, open_lunch, pick_both, put, ruled_out, speech,
  type_keys,
}
import ./rules/clues { Clue, Question }
import ./rules/dinner { Dinner }
import ./rules/nesting { Fish, Nesting, every_finishing }
import ./rules/round { Round }

with test_tabs

const tick = "Your drawing agrees"
const cross = "Your drawing contradicts this"
const undrawn = "Not drawn yet"

const approval = "Nothing there contradicts your notes."
const one_crossed = "That drawing contradicts 1 of your notes."

test "a note is crossed when its answer is put inside one of its fish, until that's undone" {
  tab = open_lunch()
  ask(tab, "Dragonfish", "Fangtooth")
  put(tab, "Eelpout", "Dragonfish")
  expect marks(tab) == [cross] and speech(tab)[0] == one_crossed
  tab.click("Undo")
  expect marks(tab) == [undrawn] and speech(tab)[0] == approval
}

test "nothing can come between a fish and the belly that it's drawn in" {
  tab = open_lunch()
  ask(tab, "Anglerfish", "Eelpout")
  put(tab, "Eelpout", "Swallower")
  expect marks(tab) == [cross] and speech(tab)[0] == one_crossed
  put(tab, "Eelpout", "Barreleye")
  expect marks(tab) == [undrawn] and speech(tab)[0] == approval
}

test "a note is crossed when its answer is put beside one of its fish" {
  tab = open_lunch()
  ask(tab, "Dragonfish", "Fangtooth")
  put(tab, "Dragonfish", "Barreleye")
  expect marks(tab) == [undrawn]
  put(tab, "Eelpout", "Barreleye")
  expect marks(tab) == [cross]
}

test "a note that's half drawn is neither ticked nor crossed" {
  tab = open_lunch()
  ask(tab, "Dragonfish", "Fangtooth")
  put(tab, "Dragonfish", "Eelpout")
  expect marks(tab) == [undrawn] and speech(tab)[0] == approval
  put(tab, "Fangtooth", "Eelpout")
  expect marks(tab) == [tick] and speech(tab)[0] == approval
}

test "notes that each allow a drawing can rule it out together, and still do after a reload" {
  tab = open_lunch()
  ask(tab, "Anglerfish", "Eelpout")
  ask(tab, "Dragonfish", "Fangtooth")
  put(tab, "Dragonfish", "Anglerfish")
  objection: List<Text> = [ruled_out, "A fish already placed will have to move."]
  expect marks(tab) == [undrawn, undrawn] and speech(tab) == objection
  tab.reload()
  expect marks(tab) == [undrawn, undrawn] and speech(tab) == objection
  put(tab, "Dragonfish", "Eelpout")
  expect speech(tab)[0] == approval
}

test "she objects as soon as an answer rules out the drawing with another note, and again for free" {
  tab = open_lunch()
  put(tab, "Dragonfish", "Anglerfish")
  ask(tab, "Anglerfish", "Eelpout")
  expect speech(tab) == [
    "The Anglerfish holds the Eelpout, though perhaps not directly.",
    "That leaves 4,553 possible nestings.",
  ]

  answer = "The Eelpout is the innermost fish that holds both the Dragonfish and the Fangtooth."
  ask(tab, "Dragonfish", "Fangtooth")
  expect speech(tab) == [answer, "That leaves 103 possible nestings. {ruled_out}"]
  expect marks(tab) == [undrawn, undrawn]
  ask(tab, "Dragonfish", "Fangtooth")
  expect speech(tab) == [answer, "You knew that already, so I shan’t count it. {ruled_out}"]
  expect figures(tab)[0] == "2"
}

test "she counts the crosses as soon as an answer contradicts the drawing" {
  tab = open_lunch()
  put(tab, "Barreleye", "Dragonfish")
  ask(tab, "Dragonfish", "Barreleye")
  expect speech(tab) == [
    "The Barreleye holds the Dragonfish, though perhaps not directly.",
    "That leaves 4,553 possible nestings. {one_crossed}",
  ]
  expect marks(tab) == [cross]
}

test "ruling out a drawing at a banquet costs no question, and leaves the count alone" {
  tab = open_dinner("banquet-841236", frame_rate: 2)
  type_keys(tab, "i a q  d a q")
  before = figures(tab)
  expect notes(tab) == ["I holds A", "D & A meet in L"]
  expect before[0] == "2" and before[2] == "12.7 billion"
  type_keys(tab, "i d p")
  expect marks(tab) == [undrawn, undrawn] and speech(tab)[0] == ruled_out
  expect figures(tab) == before
}

test "a wrong place isn't given away if the notes allow it" {
  tab = open_lunch()
  ask(tab, "Anglerfish", "Coffinfish")
  put(tab, "Coffinfish", "Barreleye")
  expect marks(tab) == [undrawn] and speech(tab)[0] == approval
}

test "both lists of notes are marked in the same way after the round" {
  tab = open_lunch()
  ask(tab, "Dragonfish", "Fangtooth")
  ask(tab, "Anglerfish", "Coffinfish")
  put(tab, "Eelpout", "Fangtooth")

  // The warning is about the fish in open water, even though a note is crossed.
  tab.click(cough)
  expect tab.has_text(role(:dialog), "has 5 fish in open water")
  tab.click("Give up")
  tab.click("Skip")
  expect marks(tab) == [cross, undrawn]
  tab.click(role(:tab, "The solver’s notes"))
  expect notes(tab)[..3] == ["A & C meet in S", "E holds D", "D & F meet in E"]
  expect marks(tab)[..3] == [undrawn, undrawn, cross]
}

// The marks and the headline that are due, found by trying every way of finishing. It isn't given
// the hidden dinner, so a page that agrees with it gives nothing away.
fn due(clues: [Clue], drawing: Nesting) -> (List<Text>, Text) {
  finishings = every_finishing(drawing)
  due_marks: List<Text> = clues.map(clue => {
    if clue.is_true_of(drawing) { return tick }
    if finishings.any(finished => clue.is_true_of(finished)) { undrawn } else { cross }
  })

  crosses = due_marks.count(mark => mark == cross)
  if crosses > 0 {
    return (due_marks, "That drawing contradicts {crosses} of your notes.")
  }

  if drawing.is_complete() {
    return (due_marks, "Everyone has a place, and every note agrees.")
  }

  can_fit = finishings.any(finished => clues.all(clue => clue.is_true_of(finished)))
  (due_marks, if can_fit { approval } else { ruled_out })
}

// An answer ends with the objection that's due, and says nothing else of the drawing.
fn expect_objection_if_due(tab: BrowserTab, round: Round) {
  (due_marks, headline) = due(round.clues, round.drawing)
  added: List<Text> = if due_marks.has(cross) or headline == ruled_out { [headline] } else { [] }
  expect marks(tab) == due_marks and tab.texts(css(".speech strong")) == added
}

fn any_fish(edit rng: random.Rng, size: Size) -> Fish { Fish(rng.below(size)) }

test "after any questions and moves, she says what trying every way of finishing would" {
  set_time_limit(2m)
  number = each(1..=6)
  dinner = Dinner { meal: :lunch, number }
  tab = open_dinner(dinner.code(), frame_rate: 2)
  var rng = random.new(number), round = Round(dinner.deal())
  for _ in 0..30 {
    (first, second) = (any_fish(edit rng, round.size()), any_fish(edit rng, round.size()))
    var drawing = round.drawing
    if first == second or drawing.hosts[first] == second { continue }
    if round.clues.size < 3 or rng.below(8) == 0 {
      _ = round.ask(Question { first, second })
      pick_both(tab, first, second)
      tab.press("q")
      expect_objection_if_due(tab, round)
    } else if drawing.move(first, second) {
      pick_both(tab, first, second)
      tab.press("p")
      (due_marks, headline) = due(round.clues, drawing)
      expect marks(tab) == due_marks and speech(tab)[0] == headline

      // Most mistakes are taken back, or nearly every drawing would soon have a cross.
      if headline == approval or rng.below(4) == 0 {
        round.redraw(drawing)

        // This question is free.
        type_keys(tab, "s a q")
        expect_objection_if_due(tab, round)
      } else {
        tab.press("ctrl+z")
      }
    }
  }
}
