// The page's frame.
import widgets/dialog
import widgets/tooltips

import ./picture/scenery { Scenery }
import ./rules/diary { Diary, Sitting }
import ./rules/dinner { Dinner }
import ./rules/hints { hint_for }
import ./rules/round { Round }
import ./state/dining
import ./state/game
import ./state/hinting
import ./state/keys
import ./state/saved
import ./state/stage
import ./views/cough_button
import ./views/help { HelpButton }
import ./views/menu { Meals, NewButton }
import ./views/naturalist { Naturalist }
import ./views/notebook { Notebook }
import ./views/offers { HintButton, UndoButtons }
import ./views/tank { Water }

// No view or handler can deal the hidden dinner for itself. The page gets only the player's Round
// and the solver's Rival, whose claims say what they give out. Saving gets only a finished round's
// stars.
claim never uses Dinner.deal except [game.saved_round, game.rival_for, Sitting.stars]
claim never uses Round.new except [game.saved_round, Sitting.stars]

// Nor can one question or finish a copy of the round, where the player wouldn't pay for it.
claim never uses Round.ask except [game.ask, game.saved_round, Sitting.stars]
claim never uses Round.finish except [game.finish, game.saved_round, Sitting.stars]

// Nor can one work out a hint that the round doesn't charge for, or go around the warning.
claim never uses hint_for except [game.take_hint]
claim never uses game.take_hint except [hinting.request]

// Only the cough button ends a round, and so lets the truth out. Saving a round as finished would
// end it too, so only the game saves.
claim never uses game.finish except [cough_button.cough]
claim never uses saved.record except [game.save]
claim never uses Storage.set except [saved.record, saved.leave]

// The only other write marks a dinner as left, and only asking for a new one does that.
claim never uses saved.leave except [dining.serve_another]
claim never uses dining.serve_another except [dining.start_another]

// Recording a made-up cough in a spare diary would tell whether a drawing is right.
claim never uses Sitting.stars except [Diary.record]
claim never uses Diary.record except [saved.record]

view Page() {
  <div class="page dark" on.keydown={keys.press(event)}>
    <header><h1>"Who Swallowed Whom"</h1><Meals/><NewButton/><HelpButton/></header>
    <main>
      <div class="deep">
        <div class="sea">
          <Scenery/><Water/>
          if not game.round.is_over {
            <UndoButtons/>
            if stage.tank == :tall { <HintButton/> }
          }
        </div>
        <Naturalist/>
      </div>
      <aside class="paper light" aria-label="Notebook"><Notebook/></aside>
    </main>
    <dialog.ConfirmDialog/>
    <tooltips.Tooltips/>
  </div>
}
