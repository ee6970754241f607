// Sentences about fish, for the naturalist and for screen readers.
import ../picture/species { name_of }
import ../rules/clues { Clue }
import ../rules/nesting { Fish, Nesting, swallower }

// If the answer is one of the two fish that were named, this is the other, which it holds.
pub fn held_fish(clue: Clue) -> Fish? {
  if clue.answer == clue.question.first { return clue.question.second }
  if clue.answer == clue.question.second { return clue.question.first }
  none
}

pub fn answer_sentence(clue: Clue) -> Text {
  answer = name_of(clue.answer)
  if held_fish(clue) is some(held) {
    return "The {answer} holds the {name_of(held)}, though perhaps not directly."
  }

  (first, second) = (name_of(clue.question.first), name_of(clue.question.second))
  "The {answer} is the innermost fish that holds both the {first} and the {second}."
}

pub fn whereabouts(nesting: Nesting, fish: Fish) -> Text {
  if fish == swallower { return "the outermost fish" }
  host = nesting.hosts[fish] else return "in open water"
  "inside the {name_of(host)}"
}

// A long count is rounded to fit in the notebook, as in "1.8 trillion".
pub fn short_count(count: Int) -> Text {
  for (unit, word) in [(1e12, "trillion"), (1e9, "billion"), (1e6, "million")] {
    if F64(count) >= unit { return "{(F64(count) / unit).to_fixed(1)} {word}" }
  }

  count.with_commas()
}

expect short_count(999_999) == "999,999" and short_count(100_000_000) == "100.0 million"
expect short_count(1_792_160_394_037) == "1.8 trillion"
