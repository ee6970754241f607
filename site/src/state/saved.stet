// Keeps the diary in the browser's storage, where all of its tabs share it.
import storage

import ../rules/diary { Diary, Move, Sitting }
import ../rules/dinner { Dinner }

live slot = storage.slot("who-swallowed-whom", Diary {})

pub live diary = @slot.value

pub fn read_again() { @slot.read_again() }

pub fn record(sitting: Sitting, move: Move?) { @slot.change(it => it.record(sitting, move: move)) }

pub fn leave(dinner: Dinner) { @slot.change(it => it.leave(dinner)) }
