// The chart in the results.
import json
import test_tabs { BrowserTab, css }

import ./playing { open_dinner }
import ./rules/clues { Question }
import ./rules/diary { Diary, Sitting }
import ./rules/dinner { Dinner }

with test_tabs

// The results of a banquet that takes the solver 25 questions.
fn open_results(asked: Size) -> BrowserTab {
  var questions = List<Question>()
  for first in 1..=12 {
    for second in 1..first { questions.push(Question { first, second }) }
  }

  dinner = Dinner { meal: :banquet, number: 2 }
  sitting = Sitting { dinner, questions: questions[..asked], hosts: [], is_over: true }
  open_dinner(none, saved: json.encode(Diary { sittings: [sitting] }))
}

test "the chart's totals are on the paper and in order, and only coincide in a tie" {
  asked = each(0, 23, 24, 25, 26, 27, 66)
  tab = open_results(asked)
  expect tab.texts(css(".total")) == ["25", "{asked}"]
  totals = tab.bounding_boxes(css(".total"))
  (solvers, yours) = (totals[0], totals[1])
  expect if asked == 25 { yours == solvers } else { not yours.overlaps(solvers) }
  expect (yours.x < solvers.x) == (asked < 25)
  paper = tab.bounding_box(css(".paper"))
  expect totals.all(it => paper.x < it.x and it.x + it.width < paper.x + paper.width)
}
