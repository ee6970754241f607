// What it means to count the nestings that fit, whatever way it's done. Nothing here runs.
import ../clues { Clue, fits }
import ../nesting { Nesting }

// A list of nestings that may be longer than any machine could hold.
pub spec data Roll { nestings: List<Nesting> }

// Whether a roll has each nesting that fits, just once, and no other.
pub spec fn lists_all(roll: Roll, drawing: Nesting, clues: [Clue]) -> Bool {
  roll.nestings.all_distinct(nesting => nesting.hosts)
    and every nesting: Nesting { roll.nestings.has(nesting) == fits(nesting, drawing, clues) }
}

pub spec fn is_count(count: Int, drawing: Nesting, clues: [Clue]) -> Bool {
  any roll: Roll {
    roll.nestings.size == count and lists_all(roll, drawing, clues)
  }
}
