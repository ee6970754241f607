// The button that ends a round. There's only one try, so it warns of any doubt first.
import widgets/dialog

import ../state/finale
import ../state/game

data Warning { title: Text, detail: Text, accept: Text }

live warning = find_warning()

fn find_warning() -> Warning? {
  loose = game.round.drawing.loose().size
  if loose > 0 {
    detail = "Your drawing has {loose} fish in open water, so it can’t be right yet."
    return Warning { title: "Give up on this dinner?", detail, accept: "Give up" }
  }

  if game.clash_count > 0 {
    detail = "Your drawing contradicts {game.clash_count} of your notes, so it can’t be right yet."
    return Warning { title: "Give up on this dinner?", detail, accept: "Give up" }
  }

  if game.fitting_count == 1 { return none }
  detail = "Yours is one of {game.fitting_count.with_commas()} nestings that fit your notes, and you only get one try."
  Warning { title: "Gamble on this drawing?", detail, accept: "Gamble" }
}

action cough() {
  skip if running

  if @warning is some(doubt) {
    is_sure = await dialog.confirm(
      doubt.title,
      doubt.detail,
      accept: doubt.accept,
      decline: "Keep going",
      is_destructive: true,
    )
    if not is_sure { return }
  }

  finale.begin()

  // On a phone this button is a long way below the tank.
  Window.scroll("html", 0, 0)
}

pub view CoughButton() {
  <button class="cough" class.ready={@warning is none} on.click={cough()}>
    "Make the swallower cough"
  </button>
}
