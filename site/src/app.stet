// The page's frame.
import widgets/dialog
import widgets/toasts
import widgets/tooltips

import ./picture/scenery { Scenery }
import ./state/game
import ./state/keys
import ./views/help { HelpButton }
import ./views/menu { Meals, NewButton }
import ./views/naturalist { Naturalist }
import ./views/notebook { Notebook }
import ./views/offers { UndoButtons }
import ./views/tank { Water }

view Page() {
  <div class="page dark" on.keydown={keys.press(event)}>
    <header><h1>"Who Swallowed Whom"</h1><Meals/><NewButton/><HelpButton/></header>
    <main>
      <div class="deep">
        <div class="sea">
          <Scenery/><Water/>if not game.round.is_over { <UndoButtons/> }
        </div>
        <Naturalist/>
      </div>
      <aside class="paper light" aria-label="Notebook"><Notebook/></aside>
    </main>
    <dialog.ConfirmDialog/>
    <toasts.ToastList/>
    <tooltips.Tooltips/>
  </div>
}
