// The choice of meal, and the buttons that start or share a dinner.
import browser
import icons { Icon }
import widgets/dialog
import widgets/toasts

import ../rules/dinner { Meal }
import ../state/dining
import ../state/finale
import ../state/game
import ./stars { StarRow }

pub view Meals() {
  <div class="segmented meals" role="group" aria-label="Size of dinner">
    for meal in Meal.all {
      <button
        id="meal-{meal.name}"
        aria-pressed={meal == game.dinner.meal}
        on.click={dining.choose(meal)}
      >
        <span>{meal.title}</span>
        <small>"{meal.victims} fish" <StarRow stars={finale.best(meal)}/></small>
      </button>
    }
  </div>
}

pub view NewButton() {
  <button class="ghost" aria-label="New dinner" on.click={start_another()}>
    <Icon name={icons.utensils}/><span class="wide-only">"New dinner"</span>
  </button>
}

pub view NextSteps() {
  <div class="next">
    <button on.click={share()}><Icon name={icons.link}/>"Challenge a friend"</button>
    <button class="primary" on.click={start_another()}>"Another {game.dinner.meal.name}"</button>
  </div>
}

action start_another() {
  skip if running

  if not game.round.is_over and not game.clues.is_empty() {
    detail = "You’ve asked {game.clues.size.with_noun("question", "questions")} about this one."
    if not await dialog.confirm(
      "Start a new dinner?",
      detail,
      accept: "Start",
      decline: "Keep going",
    ) {
      return
    }
  }

  dining.serve_another()
}

action share() {
  skip if running

  if await Clipboard.write(window.location.href) {
    toasts.show("Copied a link to this very dinner.", kind: :success)
  } else {
    toasts.show(
      "This browser wouldn’t copy it, but this page’s address is the link.",
      kind: :warning,
    )
  }
}
