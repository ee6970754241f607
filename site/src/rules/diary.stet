// What's remembered between visits.
import json { Json }

import ./clues { Question }
import ./dinner { Dinner, Meal }
import ./hints { Gist }
import ./nesting { Fish, Nesting, swallower }
import ./reasons/finishing { bellies_stay }
import ./rival { Rival }
import ./round { Round }
import ./score { Stars }

part diary/sitting, diary/merging, diary/forgetting, diary/bests, diary/destination
part diary/consequences

// The sitting that was opened or played last is last.
pub data Diary { sittings: List<Sitting> = [], bests: List<Best> = [] }

pub Diary is Json

pub fn Diary.sitting_for(self, dinner: Dinner) -> Sitting? {
  @sittings.last_where(sitting => sitting.dinner == dinner)
}

pub fn Diary.round_for(self, dinner: Dinner) -> Round {
  if @sitting_for(dinner) is some(sitting) { sitting.replay() } else { Round(dinner.deal()) }
}

// `sitting` is the round as one tab has it, and `move` is the one that the player has just made
// there, if any. Saving has three rules, and diary/consequences.stet has what follows from them.
pub fn Diary.record(edit self, sitting: Sitting, move: Move? = none) {
  // The tab's round is added to what's saved, unless that's over, since there's no second try. The
  // dinner is now the one that was opened or played last.
  spec after = match old @sitting_for(sitting.dinner) {
    none => sitting
    some(before) if before.is_over => before
    some(before) => before.followed_by(sitting, move)
  }

  claim @sitting_for(sitting.dinner) == after and @sittings.last() == after

  // A round's stars are saved with its end, and no best changes for any other reason.
  claim every meal: Meal {
    if meal == sitting.dinner.meal and after.is_over {
      Rival(after.dinner).judge(after.replay()) is some(score)
        and @best(meal) == max(old @best(meal), score.stars())
    } else {
      @best(meal) == old @best(meal)
    }
  }

  // Other dinners that were played are left alone, until 40 newer ones have been.
  spec others = (old @sittings).filter(it => it.dinner != sitting.dinner and it.is_played())
  claim @sittings.filter(it => it.dinner != sitting.dinner and it.is_played())
    == if after.is_played() and others.size >= 40 { others[1..] } else { others }

  kept = match @sitting_for(sitting.dinner) {
    none => sitting
    some(saved) => if saved.is_over { saved } else { saved.followed_by(sitting, move) }
  }

  @make_room_for(kept)
  @sittings.push(kept)
  if kept.stars() is some(stars) { @award(kept.dinner.meal, stars) }
}

// The dinner keeps its place among the others, since leaving it isn't opening it.
pub fn Diary.leave(edit self, dinner: Dinner) {
  // That dinner stops waiting, but loses nothing, and no other changes at all.
  claim @bests == old @bests and @sittings.size == (old @sittings).size
  claim every index, before in old @sittings {
    if before.dinner == dinner {
      not @sittings[index].is_waiting()
        and Sitting { ..@sittings[index], is_left: before.is_left } == before
    } else {
      @sittings[index] == before
    }
  }

  for edit sitting in @sittings {
    if sitting.dinner == dinner and not sitting.is_over { sitting.is_left = true }
  }
}
