// Going from one dinner to another.
import ../rules/dinner { Meal }
import ./address
import ./carrying
import ./finale
import ./game
import ./saved

task follow_address {
  restart on address.named_dinner

  wanted = address.named_dinner else return address.correct_to(game.dinner)
  if wanted == game.dinner { return }
  finale.reset()
  carrying.abandon()
  game.open(wanted)
}

// Goes back to the meal's dinner if one is under way, and otherwise serves a new one.
pub fn choose(meal: Meal) {
  if meal == game.dinner.meal { return }
  address.go_to(saved.diary.unfinished(meal) else address.fresh_dinner(meal))
}

pub fn serve_another() { address.go_to(address.fresh_dinner(game.dinner.meal)) }
