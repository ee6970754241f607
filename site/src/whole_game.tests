import test_tabs { css }

import ./playing { figures, finish, hosts, open_dinner, pick_both }
import ./rules/dinner { Dinner }
import ./rules/solver { solve }

with test_tabs

test "a player who asks the solver's questions at a banquet is sure just as soon, and ties" {
  set_time_limit(2m)
  secret = Dinner { meal: :banquet, number: 1 }.deal()
  tab = open_dinner("banquet-1", frame_rate: 2)
  notebook = solve(secret)
  for clue in notebook {
    expect figures(tab)[2] != "1"
    pick_both(tab, clue.question.first, clue.question.second)
    tab.press("q")
  }

  expect figures(tab) == ["{notebook.size}", "{notebook.size}", "1"]
  for fish, host in secret.hosts {
    pick_both(tab, fish, host else continue)
    tab.press("p")
  }

  expect hosts(tab) == "ILSCSGCFDBCI" and tab.count(css(".agrees")) == notebook.size
  finish(tab)
  expect tab.is_visible("You tied the solver!") and tab.count(css(".verdict.right")) == 12
}

test "the tank gives nothing away: different dinners start with the same picture" {
  (one, other) = (open_dinner("lunch-1"), open_dinner("lunch-2"))
  expect one.bounding_boxes(css(".ring, .wall")) == other.bounding_boxes(css(".ring, .wall"))
  expect hosts(one) == hosts(other)
}
