// What's remembered between visits.
import json { Json }

import ./clues { Question }
import ./dinner { Dinner, Meal }
import ./hints { Gist }
import ./nesting { Fish, Nesting, swallower }
import ./reasons/finishing { bellies_stay }
import ./rival { Rival }
import ./round { Round }
import ./score { Stars }

part diary/sitting, diary/merging, diary/forgetting, diary/bests, diary/destination

// The sitting that was opened or played last is last.
pub data Diary { sittings: List<Sitting> = [], bests: List<Best> = [] }

pub Diary is Json

pub fn Diary.sitting_for(self, dinner: Dinner) -> Sitting? {
  @sittings.last_where(sitting => sitting.dinner == dinner)
}

pub fn Diary.round_for(self, dinner: Dinner) -> Round {
  if @sitting_for(dinner) is some(sitting) { sitting.replay() } else { Round(dinner.deal()) }
}

// `sitting` is the round as one tab has it, and `move` is the one that the player has just made
// there, if any.
pub fn Diary.record(edit self, sitting: Sitting, move: Move? = none) {
  // A round's stars are saved with its end, and no best changes for any other reason.
  claim @sitting_for(sitting.dinner) is some(after) and every meal: Meal {
    if meal == sitting.dinner.meal and after.is_over {
      Rival(after.dinner).judge(after.replay()) is some(score)
        and @best(meal) == max(old @best(meal), score.stars())
    } else {
      @best(meal) == old @best(meal)
    }
  }

  // There's no second try, and no question that was paid for is forgotten.
  claim if old @sitting_for(sitting.dinner) is some(before) {
    @sitting_for(sitting.dinner) is some(after)
      and after.questions.starts_with(before.questions)
      and (not before.is_over or after == before)
  }

  // Until a round is over, the player's questions and cough are saved.
  claim if old @sitting_for(sitting.dinner)?.is_over != true {
    @sitting_for(sitting.dinner) is some(after)
      and after.is_over == sitting.is_over
      and every asked in sitting.questions { after.questions.any(it => it.is_same_as(asked)) }
  }

  // Nobody pays for a question that no tab asked.
  claim @sitting_for(sitting.dinner) is some(after) and every asked in after.questions {
    sitting.questions.has(asked)
      or (old @sitting_for(sitting.dinner) is some(before) and before.questions.has(asked))
  }

  // No paid hint is forgotten, and none is made up. The tab's own count until the round is over.
  claim @sitting_for(sitting.dinner) is some(after) and every gist: Gist {
    after.paid_hints.has(gist) == match old @sitting_for(sitting.dinner) {
      none => sitting.paid_hints.has(gist)
      some(before) =>
        before.paid_hints.has(gist) or (not before.is_over and sitting.paid_hints.has(gist))
    }
  }

  // So once any tab has paid for a hint, this round can't raise a best to three stars.
  claim if @sitting_for(sitting.dinner) is some(after) and not after.paid_hints.is_empty() {
    @best(sitting.dinner.meal) <= max(old @best(sitting.dinner.meal), 2)
  }

  // No drawing is lost: the only fish that moves is the one that the player moved, if it can go
  // there. A round is judged by the drawing that the player could see at the cough.
  claim @sitting_for(sitting.dinner) is some(after) and match old @sitting_for(sitting.dinner) {
    none => after == sitting
    some(before) if before.is_over => after == before
    some(_) if sitting.is_over => after.hosts == sitting.hosts
    some(before) => after.hosts.size == before.drawing().size()
      and every fish, host in after.hosts {
        if move is some(made) and made.fish == fish and before.drawing().can_move(fish, made.host) {
          host == made.host
        } else {
          host == before.drawing().hosts[fish]
        }
      }
  }

  // Other dinners that were played are left alone, until 40 newer ones have been.
  spec others = (old @sittings).filter(it => it.dinner != sitting.dinner and it.is_played())
  claim @sitting_for(sitting.dinner) is some(after)
    and @sittings.filter(it => it.dinner != sitting.dinner and it.is_played())
      == if after.is_played() and others.size >= 40 { others[1..] } else { others }

  // So a look, at a dinner that's unplayed or is among the 40 already, stops no other from waiting.
  spec is_among_them = (old @sitting_for(sitting.dinner))?.is_played() == true
    and (old @sittings).count(it => it.is_played()) <= 40
  claim if is_among_them or @sitting_for(sitting.dinner)?.is_played() == false {
    every other in old @sittings {
      other.dinner == sitting.dinner or not other.is_waiting() or @sittings.has(other)
    }
  }

  // The dinner is now the one that was opened or played last, and no longer counts as left.
  claim @sittings.last() is some(after)
    and after.dinner == sitting.dinner
    and (after.is_over or after.is_left == sitting.is_left)

  kept = if @sitting_for(sitting.dinner) is some(saved) {
    saved.followed_by(sitting, move)
  } else {
    sitting
  }

  @make_room_for(kept)
  @sittings.push(kept)
  if kept.stars() is some(stars) { @award(kept.dinner.meal, stars) }
}

// The dinner keeps its place among the others, since leaving it isn't opening it.
pub fn Diary.leave(edit self, dinner: Dinner) {
  // That dinner stops waiting, but loses nothing, and no other changes at all.
  claim @bests == old @bests and @sittings.size == (old @sittings).size
  claim every index, before in old @sittings {
    if before.dinner == dinner {
      not @sittings[index].is_waiting()
        and Sitting { ..@sittings[index], is_left: before.is_left } == before
    } else {
      @sittings[index] == before
    }
  }

  for edit sitting in @sittings {
    if sitting.dinner == dinner and not sitting.is_over { sitting.is_left = true }
  }
}
