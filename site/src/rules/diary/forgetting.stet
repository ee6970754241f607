// Which dinners are forgotten, to make room for new ones.
part of diary

const most_played = 40

fn Diary.make_room_for(edit self, newest: Sitting) {
  claim @bests == old @bests and every other in @sittings { other.dinner != newest.dinner }
  spec others = (old @sittings).filter(it => it.dinner != newest.dinner and it.is_played())
  claim @sittings.filter(it => it.is_played())
    == if newest.is_played() and others.size >= most_played { others[1..] } else { others }

  proof played_dinners_stay(@sittings, newest.dinner)
  @sittings.retain(other => other.stays_after(newest.dinner))
  if newest.is_played() and @sittings.count(other => other.is_played()) >= most_played {
    oldest = @sittings.find_where(other => other.is_played()) else never
    prove @sittings[..oldest].filter(it => it.is_played()).is_empty()
    prove @sittings == @sittings[..oldest] + [@sittings[oldest]] + @sittings[oldest + 1..]
    prove others == [@sittings[oldest]] + @sittings[oldest + 1..].filter(it => it.is_played())
    _ = @sittings.remove(oldest)
  }
}

// A dinner that was only looked at is kept just while it's the latest of its meal.
fn Sitting.stays_after(self, newest: Dinner) -> Bool {
  @dinner != newest and (@is_played() or @dinner.meal != newest.meal)
}

proof fn played_dinners_stay(sittings: [Sitting], newest: Dinner) {
  claim sittings.filter(it => it.stays_after(newest)).filter(it => it.is_played())
    == sittings.filter(it => it.dinner != newest and it.is_played())

  if sittings.size > 0 { played_dinners_stay(sittings[..sittings.size - 1], newest) }
}
