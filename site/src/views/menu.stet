// The choice of meal, and the button that starts a new dinner.
import icons { Icon }

import ../rules/dinner { Meal }
import ../state/dining
import ../state/finale
import ../state/game
import ./stars { StarRow }

pub view Meals() {
  <div class="segmented meals" role="group" aria-label="Size of dinner">
    for meal in Meal.all {
      <button
        id="meal-{meal.name}"
        aria-pressed={meal == game.dinner.meal}
        on.click={dining.choose(meal)}
      >
        <span>{meal.title}</span>
        <small>"{meal.victims} fish" <StarRow stars={finale.best(meal)}/></small>
      </button>
    }
  </div>
}

pub view NewButton() {
  <button class="ghost" aria-label="New dinner" on.click={dining.start_another()}>
    <Icon name={icons.utensils}/><span class="wide-only">"New dinner"</span>
  </button>
}
