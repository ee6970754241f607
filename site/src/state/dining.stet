// Going from one dinner to another.
import ../rules/dinner { Meal }
import ./address
import ./carrying
import ./finale
import ./game
import ./moving
import ./saved

task follow_address {
  restart on address.named_dinner

  wanted = address.named_dinner else return address.correct_to(game.dinner)
  if wanted == game.dinner { return }
  finale.reset()
  carrying.abandon()
  moving.start_afresh()
  game.open(wanted)
}

pub fn choose(meal: Meal) {
  wanted = saved.diary.destination(meal, game.dinner) else address.fresh_dinner(meal)
  if wanted != game.dinner { address.go_to(wanted) }
}

pub fn serve_another() {
  saved.leave(game.dinner)
  address.go_to(address.fresh_dinner(game.dinner.meal))
}
