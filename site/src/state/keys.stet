// The keyboard's shortcuts. One list feeds both the keys and the help.
import widgets/shortcuts { Command }

import ../picture/species { initial_of, name_of }
import ../rules/nesting { Fish }
import ./carrying
import ./conversation
import ./game
import ./hinting
import ./moving

pub type Order = pick(Fish) | ask | put | take_out | hint | let_go | undo | redo

// None of these letters is a fish's initial.
pub const commands: List<Command<Order>> = [
  Command { id: :ask, label: "Ask about the two that are picked", keys: "q" },
  Command { id: :put, label: "Put the first that was picked in the second", keys: "p" },
  Command { id: :take_out, label: "Take the picked fish out of its belly", keys: "o" },
  Command { id: :hint, label: "Hint", keys: "t" },
  Command { id: :let_go, label: "Let go", keys: "escape" },
  Command { id: :undo, label: "Undo", keys: "mod+z" },
  Command { id: :redo, label: "Redo", keys: "mod+shift+z" },
]

live picks: List<Command<Order>> = List.filled_by(game.size, fish => {
  Command { id: :pick(fish), label: name_of(fish), keys: initial_of(fish).lower_ascii() }
})

// The listener takes no notice of Caps Lock, but to it a letter with Shift is another shortcut.
fn with_capitals(plain: List<Command<Order>>) -> List<Command<Order>> {
  letters = plain.filter(command => command.keys.size == 1)
  plain + letters.map(command => Command { ..command, keys: "shift+{command.keys}" })
}

var listener = shortcuts.Listener()

pub fn press(event: KeyEvent) {
  order = @listener.press(event, with_capitals(commands + @picks)) else return
  match order {
    :pick(fish) => if not event.repeat { conversation.pick(fish) }
    :ask => conversation.ask_about_picked()
    :put => if conversation.picked is [fish, host] { moving.move(fish, host) }
    :take_out => if conversation.picked is [fish] { moving.move(fish, none) }
    :hint => if not event.repeat { hinting.request() }
    :let_go => if carrying.load is none { conversation.let_go() } else { carrying.abandon() }
    :undo => moving.undo_move()
    :redo => moving.redo_move()
  }
}
