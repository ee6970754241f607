// What's remembered between visits.
import json { Json }

import ./clues { Question }
import ./dinner { Dinner, Meal }
import ./nesting { Fish }
import ./round { Round }
import ./score { Stars }

const most_sittings = 40

// Only what the player did is saved. The answers are worked out again, so whatever is in storage,
// it can't put a false one in the notebook.
pub data Sitting { dinner: Dinner, questions: List<Question>, hosts: List<Fish?>, is_over: Bool }

pub data Best { meal: Meal, stars: Stars }

// The newest sitting is last.
pub data Diary { sittings: List<Sitting> = [], bests: List<Best> = [] }

pub Diary is Json
Sitting is Json
Best is Json

pub fn Sitting.new(dinner: Dinner, round: Round) -> Sitting {
  questions = round.clues.map(clue => clue.question)
  Sitting { dinner, questions, hosts: round.drawing.hosts, is_over: round.is_over }
}

pub fn Sitting.replay(self) -> Round {
  var round = Round(@dinner.deal())
  for question in @questions { _ = round.ask(question) }

  var drawing = round.drawing
  for fish, host in @hosts { drawing.move(fish, host) }
  round.redraw(drawing)
  if @is_over { round.finish() }
  round
}

pub fn Diary.record(edit self, sitting: Sitting) {
  @sittings.retain(other => other.dinner != sitting.dinner)
  @sittings.push(sitting)
  if @sittings.size > most_sittings { _ = @sittings.remove(0) }
}

pub fn Diary.sitting_for(self, dinner: Dinner) -> Sitting? {
  @sittings.last_where(sitting => sitting.dinner == dinner)
}

pub fn Diary.round_for(self, dinner: Dinner) -> Round {
  if @sitting_for(dinner) is some(sitting) { sitting.replay() } else { Round(dinner.deal()) }
}

// The latest dinner of this size, if it's still being played.
pub fn Diary.unfinished(self, meal: Meal) -> Dinner? {
  latest = try @sittings.last_where(sitting => sitting.dinner.meal == meal)
  if latest.is_over { none } else { latest.dinner }
}

pub fn Diary.best(self, meal: Meal) -> Stars {
  @bests.first_where(best => best.meal == meal)?.stars else 0
}

pub fn Diary.award(edit self, meal: Meal, stars: Stars) {
  if stars <= @best(meal) { return }
  @bests.retain(best => best.meal != meal)
  @bests.push(Best { meal, stars })
}
