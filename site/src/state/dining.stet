// Going from one dinner to another.
import widgets/dialog

import ../rules/dinner { Meal }
import ./address
import ./carrying
import ./finale
import ./game
import ./moving
import ./saved

task follow_address {
  restart on address.named_dinner

  wanted = address.named_dinner else return address.correct_to(game.dinner)
  if wanted == game.dinner { return }
  finale.reset()
  carrying.abandon()
  moving.start_afresh()
  game.open(wanted)
}

pub fn choose(meal: Meal) {
  wanted = saved.diary.destination(meal, game.dinner) else address.fresh_dinner(meal)
  if wanted != game.dinner { address.go_to(wanted) }
}

pub action start_another() {
  skip if running

  if not game.round.is_over and not game.clues.is_empty() {
    detail = "You’ve asked {game.clues.size.with_noun("question", "questions")} about this one."
    if not await dialog.confirm(
      "Start a new dinner?",
      detail,
      accept: "Start",
      decline: "Keep going",
    ) {
      return
    }
  }

  serve_another()
}

fn serve_another() {
  saved.leave(game.dinner)
  address.go_to(address.fresh_dinner(game.dinner.meal))
}
