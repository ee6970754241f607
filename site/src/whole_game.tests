import test_tabs { css }

import ./playing {
  earned, figures, finish, hosts, notes, open_dinner, open_lunch, pick_both, prospect, type_keys,
  verdict,
}
import ./rules/dinner { Dinner }
import ./rules/solver { solve }

with test_tabs

test "the example in README.md runs as shown" {
  tab = open_lunch()
  expect figures(tab) == ["0", "8", "16,807"]
  for (keys, note, left) in [
    ("d b q", "B holds D", "4,553"),
    ("b f q", "B & F meet in E", "103"),
    ("e a q", "A holds E", "11"),
    ("a c q", "A & C meet in S", "1"),
  ] {
    type_keys(tab, keys)
    expect notes(tab).last() == note and figures(tab)[2] == left
  }

  type_keys(tab, "d b p  b e p  f e p  e a p  a s p  c s p")
  expect prospect(tab) == "Coughing now earns 3 stars."
  finish(tab)
  expect verdict(tab)[0] == "You beat the solver!" and earned(tab) == "3 of 3 stars"
}

test "a player who asks the solver's questions at a banquet is sure just as soon, and ties" {
  set_time_limit(2m)
  secret = Dinner { meal: :banquet, number: 1 }.deal()
  tab = open_dinner("banquet-1", frame_rate: 2)
  notebook = solve(secret)
  for clue in notebook {
    expect figures(tab)[2] != "1"
    pick_both(tab, clue.question.first, clue.question.second)
    tab.press("q")
  }

  expect figures(tab) == ["{notebook.size}", "{notebook.size}", "1"]
  for fish, host in secret.hosts {
    pick_both(tab, fish, host else continue)
    tab.press("p")
  }

  expect hosts(tab) == "ILSCSGCFDBCI" and tab.count(css(".agrees")) == notebook.size
  finish(tab)
  expect tab.is_visible("You tied the solver!") and tab.count(css(".verdict.right")) == 12
}

test "the tank gives nothing away: different dinners start with the same picture" {
  (one, other) = (open_dinner("lunch-1"), open_dinner("lunch-2"))
  expect one.bounding_boxes(css(".ring, .wall")) == other.bounding_boxes(css(".ring, .wall"))
  expect hosts(one) == hosts(other)
}
