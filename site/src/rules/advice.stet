// What the naturalist makes of the notes and the drawing. She's never given the hidden dinner, so
// the claims are about every dinner that the notes allow.
import ./census { can_finish, countdown }
import ./clues { Clue, fits, is_possible, is_settled }
import ./groups { most_fish }
import ./nesting { Nesting, finishes }
import ./reasons/counting { is_count, same_count_means_implied }

// The notes, and how many nestings fit before any of them, after the first, and so on.
pub type Evidence {
  pub readonly size: Size,
  pub readonly clues: List<Clue>,
  pub readonly counts: List<Int>,
}
  claim 0 < @size <= most_fish and @counts.size == @clues.size + 1
  claim every asked, count in @counts { is_count(count, Nesting(@size), @clues[..asked]) }

pub fn Evidence.new(size: Size, clues: [Clue]) -> Evidence {
  require 0 < size <= most_fish
  claim result.size == size and result.clues == clues

  Evidence { size, clues, counts: countdown(size, clues) }
}

pub fn Evidence.fitting_count(self) -> Int {
  claim is_count(result, Nesting(@size), @clues)
  claim (result <= 1) == is_settled(@size, @clues)

  @counts[@clues.size]
}

// What the latest answer did.
pub type Progress = implied | settled | narrowed(left: Int)

pub fn Evidence.progress(self) -> Progress {
  // "Your notes had implied as much."
  claim (result == :implied)
    == (@clues.last() is some(latest) and every dinner: Nesting {
      if is_possible(dinner, @size, @clues[..@clues.size - 1]) { latest.is_true_of(dinner) }
    })

  // "That settles it."
  claim (result == :settled)
    == (result != :implied
      and is_settled(@size, @clues)
      and any dinner: Nesting { is_possible(dinner, @size, @clues) })
  claim if result is :narrowed(left) { is_count(left, Nesting(@size), @clues) }

  if @counts is [.., before, after] {
    proof same_count_means_implied(before, after, Nesting(@size), @clues)
    if before == after { return :implied }
  }

  left = @fitting_count()
  if left == 1 { :settled } else { :narrowed(left) }
}

// How a drawing stands against the notes. The first two are objections.
pub type Standing =
  | contradicted(crosses: Size)
  | ruled_out
  | unfinished(loose: Size)
  | gamble(among: Int)
  | certain

// What she says of a drawing as it's made. Her objections come before any fish in open water, so
// that the player hears of a mistake before building on it.
pub fn Evidence.standing(self, drawing: Nesting) -> Standing {
  require drawing.size() == @size

  // She objects just when no way of finishing the drawing fits all the notes.
  claim (result is :contradicted(_) | :ruled_out)
    == not any finished: Nesting { fits(finished, drawing, @clues) }
  claim (result is :contradicted(_))
    == any clue in @clues { clue.compare_with(drawing) == :clashes }
  claim if result is :contradicted(crosses) {
    crosses == @clues.count(clue => clue.compare_with(drawing) == :clashes)
  }

  // She never objects while each fish that's been placed is in its true belly.
  claim every dinner: Nesting {
    if is_possible(dinner, @size, @clues) and finishes(dinner, drawing) {
      result is not (:contradicted(_) | :ruled_out)
    }
  }

  // A drawing that fits is certain if no other does, and otherwise it's a gamble.
  spec can_be_right = is_possible(drawing, @size, @clues)
  claim (result == :certain) == (can_be_right and is_settled(@size, @clues))
  claim (result is :gamble(_)) == (can_be_right and not is_settled(@size, @clues))
  claim if result is :gamble(among) { is_count(among, Nesting(@size), @clues) }

  crosses = @crosses(drawing)
  if crosses > 0 { return :contradicted(crosses) }
  if not drawing.is_complete() {
    return if can_finish(drawing, @clues) { :unfinished(drawing.loose().size) } else { :ruled_out }
  }

  among = @fitting_count()
  if among == 1 { :certain } else { :gamble(among) }
}

// What the player is warned of before a cough. Here fish in open water come first, on purpose: the
// drawing won't be finished now, so it's wrong whatever the notes say.
pub fn Evidence.standing_at_cough(self, drawing: Nesting) -> Standing {
  require drawing.size() == @size
  claim (result is :unfinished(_)) == not drawing.is_complete()
  claim if drawing.is_complete() { result == @standing(drawing) }

  // A finished drawing that the notes rule out always has a cross.
  claim result != :ruled_out

  // Nobody loses without a warning, and nobody is told that a right drawing can't be right.
  claim every dinner: Nesting {
    if is_possible(dinner, @size, @clues) {
      match result {
        :certain => drawing == dinner
        :gamble(_) => true
        else => drawing != dinner
      }
    }
  }

  if drawing.is_complete() { @standing(drawing) } else { :unfinished(drawing.loose().size) }
}

fn Evidence.crosses(self, drawing: Nesting) -> Size {
  require drawing.size() == @size
  claim result == @clues.count(clue => clue.compare_with(drawing) == :clashes)
  claim if drawing.is_complete() { (result == 0) == is_possible(drawing, @size, @clues) }

  @clues.count(clue => clue.compare_with(drawing) == :clashes)
}
