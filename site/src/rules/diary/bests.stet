// Each meal's best stars.
part of diary

pub data Best { meal: Meal, stars: Stars }

Best is Json

pub fn Diary.best(self, meal: Meal) -> Stars {
  @bests.first_where(best => best.meal == meal)?.stars else 0
}

fn Diary.award(edit self, meal: Meal, stars: Stars) {
  claim @best(meal) == max(old @best(meal), stars) and @sittings == old @sittings
  claim every other: Meal { other == meal or @best(other) == old @best(other) }

  if stars <= @best(meal) { return }
  @bests.retain(best => best.meal != meal)
  @bests.push(Best { meal, stars })
}

// app.stet lets no other part of saving look at the hidden dinner.
fn Sitting.stars(self) -> Stars? {
  claim (result is none) == not @is_over
  claim if result is some(stars) and not @paid_hints.is_empty() { stars <= 2 }

  // Solving a banquet is slow enough to notice, so it isn't done after every move.
  if not @is_over { return none }
  Rival(@dinner).judge(@replay())?.stars()
}
