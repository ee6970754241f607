// What it means to count the nestings that fit, whatever way it's done. Nothing here runs.
import ../clues { Clue, fits }
import ../nesting { Nesting }

// A list of nestings that may be longer than any machine could hold.
pub spec data Roll { nestings: List<Nesting> }

// Whether a roll has each nesting that fits, just once, and no other.
pub spec fn lists_all(roll: Roll, drawing: Nesting, clues: [Clue]) -> Bool {
  roll.nestings.all_distinct(nesting => nesting.hosts)
    and every nesting: Nesting { roll.nestings.has(nesting) == fits(nesting, drawing, clues) }
}

pub spec fn is_count(count: Int, drawing: Nesting, clues: [Clue]) -> Bool {
  any roll: Roll {
    roll.nestings.size == count and lists_all(roll, drawing, clues)
  }
}

// A count is 1 or less just when no two nestings fit.
pub proof fn one_leaves_no_doubt(count: Int, drawing: Nesting, clues: [Clue]) {
  require is_count(count, drawing, clues)
  claim (count <= 1) == every one: Nesting {
    every other: Nesting {
      if fits(one, drawing, clues) and fits(other, drawing, clues) { one == other }
    }
  }

  prove every roll: Roll {
    if roll.nestings.size > 1 and lists_all(roll, drawing, clues) {
      fits(roll.nestings[0], drawing, clues)
        and fits(roll.nestings[1], drawing, clues)
        and roll.nestings[0] != roll.nestings[1]
    }
  }
}

// A clue leaves the count as it was just when the earlier ones implied it.
pub proof fn same_count_means_implied(before: Int, after: Int, drawing: Nesting, clues: [Clue]) {
  require clues.size > 0

  spec earlier = clues[..clues.size - 1]

  require is_count(before, drawing, earlier) and is_count(after, drawing, clues)

  claim (before == after) == every nesting: Nesting {
    if fits(nesting, drawing, earlier) { fits(nesting, drawing, clues) }
  }

  prove every wide: Roll {
    every narrow: Roll {
      if lists_all(wide, drawing, earlier) and lists_all(narrow, drawing, clues) {
        (wide.nestings.size == narrow.nestings.size)
          == every nesting in wide.nestings { narrow.nestings.has(nesting) }
      }
    }
  } by {
    if lists_all(wide, drawing, earlier) and lists_all(narrow, drawing, clues) {
      pigeonhole(narrow.nestings, nesting => nesting, wide.nestings)
      if every nesting in wide.nestings { narrow.nestings.has(nesting) } {
        pigeonhole(wide.nestings, nesting => nesting, narrow.nestings)
      }
    }
  }
}
