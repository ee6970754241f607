// What it means to count the nestings that fit, whatever way it's done. Nothing here runs.
import ../clues { Clue, fits }
import ../nesting { Nesting }

// A list of nestings that may be longer than any machine could hold.
pub spec data Roll { nestings: List<Nesting> }

// Whether a roll has each nesting that fits, just once, and no other.
pub spec fn lists_all(roll: Roll, drawing: Nesting, clues: [Clue]) -> Bool {
  roll.nestings.all_distinct(nesting => nesting.hosts)
    and every nesting: Nesting { roll.nestings.has(nesting) == fits(nesting, drawing, clues) }
}

pub spec fn is_count(count: Int, drawing: Nesting, clues: [Clue]) -> Bool {
  any roll: Roll {
    roll.nestings.size == count and lists_all(roll, drawing, clues)
  }
}

// A clue leaves the count as it was just when the earlier ones implied it.
pub proof fn same_count_means_implied(before: Int, after: Int, drawing: Nesting, clues: [Clue]) {
  require clues.size > 0

  spec earlier = clues[..clues.size - 1]

  require is_count(before, drawing, earlier) and is_count(after, drawing, clues)

  claim (before == after) == every nesting: Nesting {
    if fits(nesting, drawing, earlier) { fits(nesting, drawing, clues) }
  }

  same_count_means_same_fits(before, drawing, earlier, after, drawing, clues)
}

// More clues, or more fish drawn, leave the count as it was just when they rule nothing out.
pub proof fn same_count_means_same_fits(
  before: Int,
  drawing: Nesting,
  clues: [Clue],
  after: Int,
  fuller: Nesting,
  more: [Clue],
) {
  require is_count(before, drawing, clues) and is_count(after, fuller, more)
  require every nesting: Nesting {
    if fits(nesting, fuller, more) { fits(nesting, drawing, clues) }
  }

  claim (before == after) == every nesting: Nesting {
    if fits(nesting, drawing, clues) { fits(nesting, fuller, more) }
  }

  prove every wide: Roll {
    every narrow: Roll {
      if lists_all(wide, drawing, clues) and lists_all(narrow, fuller, more) {
        (wide.nestings.size == narrow.nestings.size)
          == every nesting in wide.nestings { narrow.nestings.has(nesting) }
      }
    }
  } by {
    if lists_all(wide, drawing, clues) and lists_all(narrow, fuller, more) {
      pigeonhole(narrow.nestings, nesting => nesting, wide.nestings)
      if every nesting in wide.nestings { narrow.nestings.has(nesting) } {
        pigeonhole(wide.nestings, nesting => nesting, narrow.nestings)
      }
    }
  }
}
