// What the naturalist makes of the notes and the drawing. She's never given the hidden dinner, so
// the claims are about every dinner that the notes allow.
import ./census { can_finish, countdown }
import ./clues { Clue, fits, is_possible, is_settled }
import ./groups { most_fish }
import ./nesting { Nesting, finishes }
import ./reasons/counting { is_count, same_count_means_implied }

// The notes, and how many nestings fit before any of them, after the first, and so on.
pub type Evidence {
  pub readonly size: Size,
  pub readonly clues: List<Clue>,
  pub readonly counts: List<Int>,
}
  claim 0 < @size <= most_fish and @counts.size == @clues.size + 1
  claim every asked, count in @counts { is_count(count, Nesting(@size), @clues[..asked]) }

pub fn Evidence.new(size: Size, clues: [Clue]) -> Evidence {
  require 0 < size <= most_fish
  claim result.size == size and result.clues == clues

  Evidence { size, clues, counts: countdown(size, clues) }
}

pub fn Evidence.fitting_count(self) -> Int {
  claim is_count(result, Nesting(@size), @clues)
  claim (result <= 1) == is_settled(@size, @clues)

  @counts[@clues.size]
}

// What the latest answer did.
pub type Progress = implied | settled | narrowed(left: Int)

pub fn Evidence.progress(self) -> Progress {
  // "Your notes had implied as much."
  claim (result == :implied)
    == (@clues.last() is some(latest) and every dinner: Nesting {
      if is_possible(dinner, @size, @clues[..@clues.size - 1]) { latest.is_true_of(dinner) }
    })

  // "That settles it."
  claim (result == :settled)
    == (result != :implied
      and is_settled(@size, @clues)
      and any dinner: Nesting { is_possible(dinner, @size, @clues) })
  claim if result is :narrowed(left) { is_count(left, Nesting(@size), @clues) }

  if @counts is [.., before, after] {
    proof same_count_means_implied(before, after, Nesting(@size), @clues)
    if before == after { return :implied }
  }

  left = @fitting_count()
  if left == 1 { :settled } else { :narrowed(left) }
}

// Why the player may not want to end the round yet.
pub type Doubt = unfinished(loose: Size) | contradicted(crosses: Size) | gamble(among: Int)

pub fn Evidence.doubt(self, drawing: Nesting) -> Doubt? {
  require drawing.size() == @size
  claim (result is some(:unfinished(_))) == not drawing.is_complete()
  claim (result is none) == (is_possible(drawing, @size, @clues) and is_settled(@size, @clues))
  claim (result is some(:gamble(_)))
    == (is_possible(drawing, @size, @clues) and not is_settled(@size, @clues))
  claim if result is some(:gamble(among)) { is_count(among, Nesting(@size), @clues) }

  // Nobody loses without a warning, and nobody is told that a right drawing can't be right.
  claim every dinner: Nesting {
    if is_possible(dinner, @size, @clues) {
      match result {
        none => drawing == dinner
        some(:gamble(_)) => true
        some(:unfinished(_) | :contradicted(_)) => drawing != dinner
      }
    }
  }

  if not drawing.is_complete() { return :unfinished(drawing.loose().size) }
  crosses = @crosses(drawing)
  if crosses > 0 { return :contradicted(crosses) }
  among = @fitting_count()
  if among == 1 { none } else { :gamble(among) }
}

// What she says of a drawing. The first two are objections.
pub type Standing =
  | contradicted(crosses: Size)
  | ruled_out
  | unfinished(loose: Size)
  | gamble(among: Int)
  | certain

pub fn Evidence.standing(self, drawing: Nesting) -> Standing {
  require drawing.size() == @size

  // She objects just when no way of finishing the drawing fits all the notes.
  claim (result is :contradicted(_) | :ruled_out)
    == not any finished: Nesting { fits(finished, drawing, @clues) }
  claim (result is :contradicted(_))
    == any clue in @clues { clue.compare_with(drawing) == :clashes }
  claim if result is :contradicted(crosses) {
    crosses == @clues.count(clue => clue.compare_with(drawing) == :clashes)
  }

  claim (result == :certain) == (@doubt(drawing) is none)
  claim (result is :gamble(_)) == (@doubt(drawing) is some(:gamble(_)))
  claim if result is :gamble(among) { is_count(among, Nesting(@size), @clues) }

  // She never objects while each fish that's been placed is in its true belly.
  claim every dinner: Nesting {
    if is_possible(dinner, @size, @clues) and finishes(dinner, drawing) {
      result is not (:contradicted(_) | :ruled_out)
    }
  }

  crosses = @crosses(drawing)
  if crosses > 0 { return :contradicted(crosses) }
  if not can_finish(drawing, @clues) { return :ruled_out }
  if not drawing.is_complete() { return :unfinished(drawing.loose().size) }
  among = @fitting_count()
  if among == 1 { :certain } else { :gamble(among) }
}

fn Evidence.crosses(self, drawing: Nesting) -> Size {
  require drawing.size() == @size
  claim result == @clues.count(clue => clue.compare_with(drawing) == :clashes)
  claim if drawing.is_complete() { (result == 0) == is_possible(drawing, @size, @clues) }

  @clues.count(clue => clue.compare_with(drawing) == :clashes)
}
