// The line that says what a cough is worth.
import test_tabs { role }

import ./playing {
  all_but_coffinfish, cough, earned, figures, finish, follow_button, open_lunch, prospect,
  settling_questions, take_hint, true_lunch, type_keys,
}

with test_tabs

const nothing = "Coughing now earns no stars."

// Three nestings still fit after these.
const thirteen = [
  "a b", "a c", "a d", "a e", "a f", "b c", "b e", "b f", "c d", "c e", "c f", "d f", "e f",
]

test "a paid question uses up room, and a free one doesn't" {
  tab = open_lunch()
  expect prospect(tab) == "{nothing} 3 stars allow 8 more questions."
  for keys in ["a c q", "a c q", "a s q"] {
    type_keys(tab, keys)
    expect prospect(tab) == "{nothing} 3 stars allow 7 more questions."
  }
}

test "once the notes settle it, the line follows each move, and goes at the cough" {
  tab = open_lunch()
  type_keys(tab, settling_questions)
  expect prospect(tab) == nothing
  type_keys(tab, true_lunch)
  expect prospect(tab) == "Coughing now earns 3 stars."
  type_keys(tab, "c a p")
  expect prospect(tab) == nothing
  tab.click("Undo")
  expect prospect(tab) == "Coughing now earns 3 stars."
  tab.click(cough)
  expect prospect(tab) == ""
  tab.click("Skip")
  expect earned(tab) == "3 of 3 stars" and prospect(tab) == ""
}

test "a hint takes a star off the line, in a second tab and after a reload too" {
  set_time_limit(2m)
  (tab, other) = (open_lunch(), open_lunch())
  type_keys(tab, "{settling_questions}  {all_but_coffinfish}")
  _ = take_hint(tab)
  tab.click(follow_button)
  expect [tab, other].all(it => prospect(it) == "Coughing now earns 2 stars.")
  tab.reload()
  expect prospect(tab) == "Coughing now earns 2 stars."
  finish(tab)
  expect earned(tab) == "2 of 3 stars" and prospect(other) == ""
}

test "a paid hint uses up room, the same one again doesn't, and its question does" {
  (tab, other) = (open_lunch(), open_lunch())
  for _ in 0..2 {
    _ = take_hint(tab)
    expect [tab, other].all(
      it => prospect(it) == "{nothing} 2 stars allow 11 more questions or hints."
    )
  }

  tab.click(follow_button)
  expect [tab, other].all(
    it => prospect(it) == "{nothing} 2 stars allow 10 more questions or hints."
  )
}

test "the room runs out for three stars, and then for two" {
  tab = open_lunch()
  var lines = List<Text>()
  for pair in thirteen {
    type_keys(tab, "{pair} q")
    lines.push(prospect(tab))
  }

  expect lines[6..] == [
    "{nothing} 3 stars allow 1 more question.",
    "{nothing} 2 stars allow 4 more questions or hints.",
    "{nothing} 2 stars allow 3 more questions or hints.",
    "{nothing} 2 stars allow 2 more questions or hints.",
    "{nothing} 2 stars allow 1 more question or hint.",
    "{nothing} 2 stars allow no more questions or hints.",
    nothing,
  ]
  expect figures(tab)[2] == "3"
  type_keys(tab, "b d q  {true_lunch}")
  expect prospect(tab) == "Coughing now earns 1 star."
  finish(tab)
  expect earned(tab) == "1 of 3 stars"
}

test "a gamble's line is the same whether it's right or wrong, and comes true either way" {
  set_time_limit(2m)
  (asked, line, stars) = each(
    (0, "2 stars if you’re right, or none. 3 stars allow 8 more questions.", 2),
    (12, "2 stars if you’re right, or none. 2 stars allow no more questions or hints.", 2),
    (13, "1 star if you’re right, or none.", 1),
  )
  (mistake, due) = each(("", stars), ("d e p", 0))
  tab = open_lunch()
  for pair in thirteen[..asked] { type_keys(tab, "{pair} q") }
  type_keys(tab, "{true_lunch}  {mistake}")
  expect prospect(tab) == "Coughing now earns {line}"
  finish(tab, accept: "Gamble")
  expect earned(tab) == "{due} of 3 stars"
}

test "How to play mentions the line" {
  tab = open_lunch()
  tab.click("How to play")
  expect tab.has_text(role(:dialog), "says how many stars you’d earn by coughing now")
}
