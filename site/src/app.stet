// The page's frame.
import ./state/carrying
import ./views/naturalist { Naturalist }
import ./views/notebook { Notebook }
import ./views/offers { UndoButtons }
import ./views/tank { Water }

view Page() {
  <div class="page dark" on.keydown.escape={carrying.abandon()}>
    <header><h1>"Who Swallowed Whom"</h1></header>
    <main>
      <div class="deep">
        <div class="sea"><Water/><UndoButtons/></div>
        <Naturalist/>
      </div>
      <aside class="paper light" aria-label="Notebook"><Notebook/></aside>
    </main>
  </div>
}
