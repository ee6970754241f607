// Where a meal's button leads.
part of diary

// Where a meal's button leads a player who's at `here`. It's none if a new dinner is due.
pub fn Diary.destination(self, meal: Meal, here: Dinner) -> Dinner? {
  spec waiting = @waiting_at(meal)
  claim if here.meal == meal and @sitting_for(here)?.is_waiting() == true {
    result == here
  } else if not waiting.is_empty() {
    result == waiting[waiting.size - 1].dinner
  } else if here.meal == meal {
    result == here
  } else {
    match @sittings.filter(it => it.dinner.meal == meal).last() {
      some(latest) if not latest.is_over => result == latest.dinner
      else => result is none
    }
  }

  // While a dinner is waiting, the button never deals, or strands the player at one that isn't.
  claim if not waiting.is_empty() { waiting.any(it => result == it.dinner) }

  if here.meal == meal and @sitting_for(here)?.is_waiting() == true { return here }
  if @last_waiting(meal) is some(dinner) { return dinner }
  if here.meal == meal { return here }
  latest = try @sittings.last_where(sitting => sitting.dinner.meal == meal)
  if latest.is_over { none } else { latest.dinner }
}

spec fn Diary.waiting_at(self, meal: Meal) -> [Sitting] {
  @sittings.filter(
    it => it.dinner.meal == meal and it.is_played() and not it.is_over and not it.is_left
  )
}

fn Diary.last_waiting(self, meal: Meal) -> Dinner? {
  @sittings.last_where(sitting => sitting.dinner.meal == meal and sitting.is_waiting())?.dinner
}
