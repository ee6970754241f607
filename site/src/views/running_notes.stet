// The player's notes during a round. The list scrolls to the newest, or to one that a hint cites.
import page

import ../state/conversation
import ../state/game
import ../state/hinting
import ./notes { Notes }

pub view RunningNotes() {
  live cited = conversation.hint?.reason else []

  // A round's first hint shortens the list, and following the newest note would then pull it away
  // from the cited one. So that's off from the hint until the next note.
  var follows_newest = true

  task follow_new_note {
    restart on game.clues

    @follows_newest = true
  }

  // `Window.scroll_into_view` would scroll the page too, and take a phone away from the hint.
  task show_first_cited {
    run while not @cited.is_empty()
    restart on hinting.scroll_signal

    @follows_newest = false
    await next_draw()
    first = page.rect("#notes > :first-child") else return
    first_cited = page.rect("#notes > .cited") else return
    top = (first_cited.y - first.y).to_int() else panic("a note has a finite place")
    Window.scroll("notes", 0, top)
  }

  <Notes
    clues={game.clues}
    drawing={game.round.drawing}
    label="Your notes"
    follows_newest={@follows_newest}
    cited={@cited}
  />
}
