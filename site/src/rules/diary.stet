// What's remembered between visits.
import json { Json }

import ./clues { Question }
import ./dinner { Dinner, Meal }
import ./hints { Gist }
import ./nesting { Fish, Nesting, swallower }
import ./reasons/finishing { bellies_stay }
import ./rival { Rival }
import ./round { Round }
import ./score { Stars }

const most_played = 40

// Only what the player did is saved. The answers are worked out again, so whatever is in storage,
// it can't put a false one in the notebook.
pub data Sitting {
  dinner: Dinner,
  questions: List<Question>,
  paid_hints: List<Gist> = [],
  hosts: List<Fish?>,
  is_over: Bool,

  // Whether the player has left it by New dinner, and hasn't opened or played it since.
  is_left: Bool = false,
}

pub data Move { fish: Fish, host: Fish? }

pub data Best { meal: Meal, stars: Stars }

// The sitting that was opened or played last is last.
pub data Diary { sittings: List<Sitting> = [], bests: List<Best> = [] }

pub Diary is Json
Sitting is Json
Best is Json

pub fn Sitting.new(dinner: Dinner, round: Round) -> Sitting {
  claim result.paid_hints == round.paid_hints and not result.is_left

  questions = round.clues.map(clue => clue.question)
  Sitting {
    dinner,
    questions,
    paid_hints: round.paid_hints,
    hosts: round.drawing.hosts,
    is_over: round.is_over,
  }
}

pub fn Sitting.replay(self) -> Round {
  claim result.is_over == @is_over and result.drawing == @drawing()

  // The notebook has each question that was paid for, and no other.
  claim every clue in result.clues { @questions.has(clue.question) }
  claim every asked in @questions {
    not asked.is_proper(result.size())
      or asked.first == swallower
      or asked.second == swallower
      or result.clues.any(clue => clue.question.is_same_as(asked))
  }

  // So it is with hints.
  claim every gist: Gist { result.paid_hints.has(gist) == @paid_hints.has(gist) }

  var round = Round(@dinner.deal())
  for question in @questions { _ = round.ask(question) }
  for gist in @paid_hints { round.pay_for(gist) }
  round.redraw(@drawing())
  if @is_over { round.finish() }
  round
}

// A fish whose saved host makes no sense is left in open water.
fn Sitting.drawing(self) -> Nesting {
  claim result.size() == @dinner.meal.victims + 1
  claim every saved: Nesting {
    if saved.size() == result.size() and saved.hosts == @hosts { result.hosts == @hosts }
  }

  var drawing = Nesting(@dinner.meal.victims + 1)
  for fish, host in @hosts {
    invariant every saved: Nesting {
      if saved.size() == drawing.size() and saved.hosts == @hosts {
        every other, drawn in drawing.hosts {
          drawn == if other < fish { @hosts[other] } else { none }
        }
      }
    }

    // A move that closed a circle here would close one in the saved drawing too.
    prove every saved: Nesting {
      if saved.size() == drawing.size() and saved.hosts == @hosts and host is not none {
        drawing.can_move(fish, host)
      }
    } by {
      if host is some(outer) { bellies_stay(saved, drawing, fish, outer) }
    }

    drawing.move(fish, host)
  }

  drawing
}

// A dinner that has only been looked at has nothing in it to lose.
fn Sitting.is_played(self) -> Bool {
  claim result
    == (@is_over
      or @questions.size > 0
      or @paid_hints.size > 0
      or any host in @hosts { host is not none })

  @is_over
    or not @questions.is_empty()
    or not @paid_hints.is_empty()
    or @hosts.any(host => host is not none)
}

fn Sitting.is_waiting(self) -> Bool { @is_played() and not @is_over and not @is_left }

// A tab that was asleep may have missed what another did, so its round is added to what's saved.
fn Sitting.followed_by(self, latest: Sitting, move: Move?) -> Sitting {
  if @is_over { return self }
  unheard = latest.questions.filter(asked => not @questions.any(it => it.is_same_as(asked)))
  paid_hints = @paid_hints + latest.paid_hints.filter(gist => not @paid_hints.has(gist))
  var drawing = @drawing()
  if move is some(made) { drawing.move(made.fish, made.host) }
  hosts = if latest.is_over { latest.hosts } else { drawing.hosts }
  Sitting { ..latest, questions: @questions + unheard, paid_hints, hosts }
}

// `sitting` is the round as one tab has it, and `move` is the one that the player has just made
// there, if any.
pub fn Diary.record(edit self, sitting: Sitting, move: Move? = none) {
  // A round's stars are saved with its end, and no best changes for any other reason.
  claim @sitting_for(sitting.dinner) is some(after) and every meal: Meal {
    if meal == sitting.dinner.meal and after.is_over {
      Rival(after.dinner).judge(after.replay()) is some(score)
        and @best(meal) == max(old @best(meal), score.stars())
    } else {
      @best(meal) == old @best(meal)
    }
  }

  // There's no second try, and no question that was paid for is forgotten.
  claim if old @sitting_for(sitting.dinner) is some(before) {
    @sitting_for(sitting.dinner) is some(after)
      and after.questions.starts_with(before.questions)
      and (not before.is_over or after == before)
  }

  // Until a round is over, the player's questions and cough are saved.
  claim if old @sitting_for(sitting.dinner)?.is_over != true {
    @sitting_for(sitting.dinner) is some(after)
      and after.is_over == sitting.is_over
      and every asked in sitting.questions { after.questions.any(it => it.is_same_as(asked)) }
  }

  // Nobody pays for a question that no tab asked.
  claim @sitting_for(sitting.dinner) is some(after) and every asked in after.questions {
    sitting.questions.has(asked)
      or (old @sitting_for(sitting.dinner) is some(before) and before.questions.has(asked))
  }

  // No paid hint is forgotten, and none is made up. The tab's own count until the round is over.
  claim @sitting_for(sitting.dinner) is some(after) and every gist: Gist {
    after.paid_hints.has(gist) == match old @sitting_for(sitting.dinner) {
      none => sitting.paid_hints.has(gist)
      some(before) =>
        before.paid_hints.has(gist) or (not before.is_over and sitting.paid_hints.has(gist))
    }
  }

  // So once any tab has paid for a hint, this round can't raise a best to three stars.
  claim if @sitting_for(sitting.dinner) is some(after) and not after.paid_hints.is_empty() {
    @best(sitting.dinner.meal) <= max(old @best(sitting.dinner.meal), 2)
  }

  // No drawing is lost: the only fish that moves is the one that the player moved, if it can go
  // there. A round is judged by the drawing that the player could see at the cough.
  claim @sitting_for(sitting.dinner) is some(after) and match old @sitting_for(sitting.dinner) {
    none => after == sitting
    some(before) if before.is_over => after == before
    some(_) if sitting.is_over => after.hosts == sitting.hosts
    some(before) => after.hosts.size == before.drawing().size()
      and every fish, host in after.hosts {
        if move is some(made) and made.fish == fish and before.drawing().can_move(fish, made.host) {
          host == made.host
        } else {
          host == before.drawing().hosts[fish]
        }
      }
  }

  // Other dinners that were played are left alone, until 40 newer ones have been.
  spec others = (old @sittings).filter(it => it.dinner != sitting.dinner and it.is_played())
  claim @sitting_for(sitting.dinner) is some(after)
    and @sittings.filter(it => it.dinner != sitting.dinner and it.is_played())
      == if after.is_played() and others.size >= 40 { others[1..] } else { others }

  // So a look, at a dinner that's unplayed or is among the 40 already, stops no other from waiting.
  spec is_among_them = (old @sitting_for(sitting.dinner))?.is_played() == true
    and (old @sittings).count(it => it.is_played()) <= 40
  claim if is_among_them or @sitting_for(sitting.dinner)?.is_played() == false {
    every other in old @sittings {
      other.dinner == sitting.dinner or not other.is_waiting() or @sittings.has(other)
    }
  }

  // The dinner is now the one that was opened or played last, and no longer counts as left.
  claim @sittings.last() is some(after)
    and after.dinner == sitting.dinner
    and (after.is_over or after.is_left == sitting.is_left)

  kept = if @sitting_for(sitting.dinner) is some(saved) {
    saved.followed_by(sitting, move)
  } else {
    sitting
  }

  @make_room_for(kept)
  @sittings.push(kept)
  if kept.stars() is some(stars) { @award(kept.dinner.meal, stars) }
}

// The dinner keeps its place among the others, since leaving it isn't opening it.
pub fn Diary.leave(edit self, dinner: Dinner) {
  // That dinner stops waiting, but loses nothing, and no other changes at all.
  claim @bests == old @bests and @sittings.size == (old @sittings).size
  claim every index, before in old @sittings {
    if before.dinner == dinner {
      not @sittings[index].is_waiting()
        and Sitting { ..@sittings[index], is_left: before.is_left } == before
    } else {
      @sittings[index] == before
    }
  }

  for edit sitting in @sittings {
    if sitting.dinner == dinner and not sitting.is_over { sitting.is_left = true }
  }
}

// app.stet lets no other part of saving look at the hidden dinner.
fn Sitting.stars(self) -> Stars? {
  claim (result is none) == not @is_over
  claim if result is some(stars) and not @paid_hints.is_empty() { stars <= 2 }

  // Solving a banquet is slow enough to notice, so it isn't done after every move.
  if not @is_over { return none }
  Rival(@dinner).judge(@replay())?.stars()
}

fn Diary.make_room_for(edit self, newest: Sitting) {
  claim @bests == old @bests and every other in @sittings { other.dinner != newest.dinner }
  spec others = (old @sittings).filter(it => it.dinner != newest.dinner and it.is_played())
  claim @sittings.filter(it => it.is_played())
    == if newest.is_played() and others.size >= most_played { others[1..] } else { others }

  proof played_dinners_stay(@sittings, newest.dinner)
  @sittings.retain(other => other.stays_after(newest.dinner))
  if newest.is_played() and @sittings.count(other => other.is_played()) >= most_played {
    oldest = @sittings.find_where(other => other.is_played()) else never
    prove @sittings[..oldest].filter(it => it.is_played()).is_empty()
    prove @sittings == @sittings[..oldest] + [@sittings[oldest]] + @sittings[oldest + 1..]
    prove others == [@sittings[oldest]] + @sittings[oldest + 1..].filter(it => it.is_played())
    _ = @sittings.remove(oldest)
  }
}

// A dinner that was only looked at is kept just while it's the latest of its meal.
fn Sitting.stays_after(self, newest: Dinner) -> Bool {
  @dinner != newest and (@is_played() or @dinner.meal != newest.meal)
}

proof fn played_dinners_stay(sittings: [Sitting], newest: Dinner) {
  claim sittings.filter(it => it.stays_after(newest)).filter(it => it.is_played())
    == sittings.filter(it => it.dinner != newest and it.is_played())

  if sittings.size > 0 { played_dinners_stay(sittings[..sittings.size - 1], newest) }
}

pub fn Diary.sitting_for(self, dinner: Dinner) -> Sitting? {
  @sittings.last_where(sitting => sitting.dinner == dinner)
}

pub fn Diary.round_for(self, dinner: Dinner) -> Round {
  if @sitting_for(dinner) is some(sitting) { sitting.replay() } else { Round(dinner.deal()) }
}

// Where a meal's button leads a player who's at `here`. It's none if a new dinner is due.
pub fn Diary.destination(self, meal: Meal, here: Dinner) -> Dinner? {
  spec waiting = @waiting_at(meal)
  claim if here.meal == meal and @sitting_for(here)?.is_waiting() == true {
    result == here
  } else if not waiting.is_empty() {
    result == waiting[waiting.size - 1].dinner
  } else if here.meal == meal {
    result == here
  } else {
    match @sittings.filter(it => it.dinner.meal == meal).last() {
      some(latest) if not latest.is_over => result == latest.dinner
      else => result is none
    }
  }

  // While a dinner is waiting, the button never deals, or strands the player at one that isn't.
  claim if not waiting.is_empty() { waiting.any(it => result == it.dinner) }

  if here.meal == meal and @sitting_for(here)?.is_waiting() == true { return here }
  if @last_waiting(meal) is some(dinner) { return dinner }
  if here.meal == meal { return here }
  latest = try @sittings.last_where(sitting => sitting.dinner.meal == meal)
  if latest.is_over { none } else { latest.dinner }
}

spec fn Diary.waiting_at(self, meal: Meal) -> [Sitting] {
  @sittings.filter(
    it => it.dinner.meal == meal and it.is_played() and not it.is_over and not it.is_left
  )
}

fn Diary.last_waiting(self, meal: Meal) -> Dinner? {
  @sittings.last_where(sitting => sitting.dinner.meal == meal and sitting.is_waiting())?.dinner
}

pub fn Diary.best(self, meal: Meal) -> Stars {
  @bests.first_where(best => best.meal == meal)?.stars else 0
}

fn Diary.award(edit self, meal: Meal, stars: Stars) {
  claim @best(meal) == max(old @best(meal), stars) and @sittings == old @sittings
  claim every other: Meal { other == meal or @best(other) == old @best(other) }

  if stars <= @best(meal) { return }
  @bests.retain(best => best.meal != meal)
  @bests.push(Best { meal, stars })
}
