// The choice of meal, and the buttons that start or share a dinner.
import browser
import icons { Icon }
import widgets/dialog

import ../rules/dinner { Meal }
import ../state/dining
import ../state/finale
import ../state/game
import ./stars { StarRow }

pub view Meals() {
  <div class="segmented meals" role="group" aria-label="Size of dinner">
    for meal in Meal.all {
      <button
        id="meal-{meal.name}"
        aria-pressed={meal == game.dinner.meal}
        on.click={dining.choose(meal)}
      >
        <span>{meal.title}</span>
        <small>"{meal.victims} fish" <StarRow stars={finale.best(meal)}/></small>
      </button>
    }
  </div>
}

pub view NewButton() {
  <button class="ghost" aria-label="New dinner" on.click={start_another()}>
    <Icon name={icons.utensils}/><span class="wide-only">"New dinner"</span>
  </button>
}

table Sharing | message: Str {
  copied      | "Copied a link to this very dinner."
  refused     | "This browser wouldn’t copy it, but this page’s address is the link."
}

pub view NextSteps() {
  var sharing: Sharing? = none

  action share() {
    restart if running

    @sharing = none
    @sharing = if await Clipboard.write(window.location.href) { :copied } else { :refused }
    await sleep(5s)
    @sharing = none
  }

  <div class="next">
    // A toast floats over the page, so it would cover whichever buttons were scrolled under it.
    <p class="sharing" role="status">
      if @sharing is some(outcome) { <span class={outcome.name}>{outcome.message}</span> }
    </p>
    <button on.click={share()}><Icon name={icons.link}/>"Challenge a friend"</button>
    <button class="primary" on.click={start_another()}>"Another {game.dinner.meal.name}"</button>
  </div>
}

action start_another() {
  skip if running

  if not game.round.is_over and not game.clues.is_empty() {
    detail = "You’ve asked {game.clues.size.with_noun("question", "questions")} about this one."
    if not await dialog.confirm(
      "Start a new dinner?",
      detail,
      accept: "Start",
      decline: "Keep going",
    ) {
      return
    }
  }

  dining.serve_another()
}
