// The page's frame.
import widgets/dialog
import widgets/toasts

import ./picture/scenery { Scenery }
import ./state/carrying
import ./state/game
import ./views/menu { Meals, NewButton }
import ./views/naturalist { Naturalist }
import ./views/notebook { Notebook }
import ./views/offers { UndoButtons }
import ./views/tank { Water }

view Page() {
  <div class="page dark" on.keydown.escape={carrying.abandon()}>
    <header><h1>"Who Swallowed Whom"</h1><Meals/><NewButton/></header>
    <main>
      <div class="deep">
        <div class="sea">
          <Scenery/><Water/>if not game.round.is_over { <UndoButtons/> }
        </div>
        <Naturalist/>
      </div>
      <aside class="paper light" aria-label="Notebook"><Notebook/></aside>
    </main>
    <dialog.ConfirmDialog/>
    <toasts.ToastList/>
  </div>
}
