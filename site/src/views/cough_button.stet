// The button that ends a round. There's only one try, so it warns of any doubt first.
import widgets/dialog

import ../rules/advice { Standing }
import ../state/finale
import ../state/game

data Warning { title: Text, detail: Text, accept: Text }

live warning = warning_of(game.standing_at_cough)

fn warning_of(standing: Standing) -> Warning? {
  match standing {
    :certain => none
    :unfinished(loose) => giving_up("Your drawing has {loose} fish in open water")
    :contradicted(crosses) => giving_up("Your drawing contradicts {crosses} of your notes")
    :ruled_out => panic("`standing_at_cough` is proved never to be this")
    :gamble(among) => Warning {
      title: "Gamble on this drawing?",
      detail: "Yours is one of {among.with_commas()} nestings that fit your notes, and you only get one try. A gamble earns two stars at most.",
      accept: "Gamble",
    }
  }
}

fn giving_up(reason: Str) -> Warning {
  Warning {
    title: "Give up on this dinner?",
    detail: "{reason}, so it can’t be right yet.",
    accept: "Give up",
  }
}

action cough() {
  skip if running

  if @warning is some(warning) {
    is_sure = await dialog.confirm(
      warning.title,
      warning.detail,
      accept: warning.accept,
      decline: "Keep going",
      is_destructive: true,
    )
    if not is_sure { return }
  }

  finale.begin()

  // On a phone this button is a long way below the tank.
  Window.scroll("html", 0, 0)
}

// A warning is about the round as it was, so it goes if another tab changes that.
task withdraw_warning {
  restart on game.round

  cough.stop()
}

pub view CoughButton() {
  <button class="cough" class.ready={@warning is none} on.click={cough()}>
    "Make the swallower cough"
  </button>
}
