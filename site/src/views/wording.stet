// Sentences about fish, for the naturalist and for screen readers.
import ../picture/species { name_of }
import ../rules/clues { Clue }
import ../rules/hints { Gist }
import ../rules/nesting { Fish, Nesting, swallower }

// If the answer is one of the two fish that were named, this is the other, which it holds.
pub fn held_fish(clue: Clue) -> Fish? {
  if clue.answer == clue.question.first { return clue.question.second }
  if clue.answer == clue.question.second { return clue.question.first }
  none
}

pub fn answer_sentence(clue: Clue) -> Text {
  answer = name_of(clue.answer)
  if held_fish(clue) is some(held) {
    return "The {answer} holds the {name_of(held)}, though perhaps not directly."
  }

  (first, second) = (name_of(clue.question.first), name_of(clue.question.second))
  "The {answer} is the innermost fish that holds both the {first} and the {second}."
}

pub fn hint_sentence(gist: Gist) -> Text {
  match gist {
    :wrong([place]) =>
      "The {name_of(place.fish)} can’t be directly inside the {name_of(place.host)}."
    :wrong(places) => {
      names = listed(places.map(place => Text(name_of(place.fish))), article: "the ")
      "The {names} can’t {if places.size == 2 { "both" } else { "all" }} be where they are."
    }
    :belongs(place) =>
      "Your notes put the {name_of(place.fish)} directly inside the {name_of(place.host)}."
    :ask(question) => "Ask about the {name_of(question.first)} and the {name_of(question.second)}."
  }
}

// The notebook numbers its notes from 1.
pub fn reason_sentence(reason: [Size]) -> Text {
  match reason {
    [] => ""
    [only] => "See note {only + 1}."
    else => "See notes {listed(reason.map(note => "{note + 1}"))}."
  }
}

// Joins two or more items, as in "1, 2 and 3".
fn listed(items: [Text], article: Str = "") -> Text {
  last = items.size - 1
  "{items[..last].join(", {article}")} and {article}{items[last]}"
}

expect reason_sentence([0, 4, 65]) == "See notes 1, 5 and 66."

pub fn whereabouts(nesting: Nesting, fish: Fish) -> Text {
  if fish == swallower { return "the outermost fish" }
  host = nesting.hosts[fish] else return "in open water"
  "inside the {name_of(host)}"
}

// A long count is rounded to fit in the notebook, as in "1.8 trillion".
pub fn short_count(count: Int) -> Text {
  for (unit, word) in [(1e12, "trillion"), (1e9, "billion"), (1e6, "million")] {
    if F64(count) >= unit { return "{(F64(count) / unit).to_fixed(1)} {word}" }
  }

  count.with_commas()
}

expect short_count(999_999) == "999,999" and short_count(100_000_000) == "100.0 million"
expect short_count(1_792_160_394_037) == "1.8 trillion"
