// What it means to count the nestings that fit, whatever way it's done. Nothing here runs.
import ../clues { Clue, fits }
import ../nesting { Nesting }

// A list of nestings that may be longer than any machine could hold.
pub spec data Roll { nestings: List<Nesting> }

// Whether a roll has each nesting that fits, just once, and no other.
pub spec fn lists_all(roll: Roll, drawing: Nesting, clues: [Clue]) -> Bool {
  roll.nestings.all_distinct(nesting => nesting.hosts)
    and every nesting: Nesting { roll.nestings.has(nesting) == fits(nesting, drawing, clues) }
}

pub spec fn is_count(count: Int, drawing: Nesting, clues: [Clue]) -> Bool {
  any roll: Roll {
    roll.nestings.size == count and lists_all(roll, drawing, clues)
  }
}

// A count is 1 or less just when no two nestings fit.
pub proof fn one_leaves_no_doubt(count: Int, drawing: Nesting, clues: [Clue]) {
  require is_count(count, drawing, clues)
  claim (count <= 1) == every one: Nesting {
    every other: Nesting {
      if fits(one, drawing, clues) and fits(other, drawing, clues) { one == other }
    }
  }

  prove every roll: Roll {
    if roll.nestings.size > 1 and lists_all(roll, drawing, clues) {
      fits(roll.nestings[0], drawing, clues)
        and fits(roll.nestings[1], drawing, clues)
        and roll.nestings[0] != roll.nestings[1]
    }
  }
}
