// Keeps this tab in step with the others, which may be playing the same dinner.
import ./game
import ./moving
import ./saved

live saved_sitting = saved.diary.sitting_for(game.dinner)

// A tab that's awake hears each save as it's made.
task follow_saves {
  restart on @saved_sitting

  if @saved_sitting is some(latest) and latest != game.sitting { adopt_saved_round() }
}

// One that was asleep has to look, or it would go on promising stars that another has spent.
task check_on_waking {
  loop {
    await Window.wait_for(["visibilitychange"])
    check_for_missed_saves()
  }
}

// Arriving at the page counts as opening its dinner, even if Back brings it out of the browser's
// cache. It has been asleep there, too.
task record_arrivals {
  game.count_as_opened()
  loop {
    await Window.wait_for(["pageshow"])
    game.count_as_opened()
    check_for_missed_saves()
  }
}

// This doesn't wait for `follow_saves`, so the round is up to date as soon as it returns.
pub fn check_for_missed_saves() {
  known = copy @saved_sitting
  saved.read_again()
  if @saved_sitting is some(latest) and latest != known { adopt_saved_round() }
}

fn adopt_saved_round() {
  before = copy game.round
  game.reload_round()

  // Another tab's hint moves nothing and asks nothing, so it interrupts nothing here.
  is_only_hints = game.round.clues == before.clues
    and game.round.drawing == before.drawing
    and game.round.is_over == before.is_over
  if not is_only_hints { moving.start_afresh() }
}
