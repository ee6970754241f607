// Why the game can always be won. Nothing here runs.
import ../clues { Question }
import ../nesting { Fish, Nesting, encloses, hosts_settle_a_nesting, swallower }

// In a complete nesting the swallower holds everyone, so every question has an answer.
pub proof fn swallower_holds_everyone(dinner: Nesting, fish: Fish) {
  require dinner.is_complete() and fish < dinner.size()
  claim encloses(dinner, swallower, fish)
  decreases dinner.depths[fish]

  if dinner.hosts[fish] is some(host) { swallower_holds_everyone(dinner, host) }
}

// Questions are enough: two nestings that give all the same answers give each fish the same host.
pub proof fn answers_settle_the_nesting(one: Nesting, other: Nesting, fish: Fish) {
  require one.size() == other.size() and fish < one.size()
  require every first in 0..one.size() {
    every second in 0..one.size() {
      one.innermost(first, second) == other.innermost(first, second)
    }
  }

  claim one.hosts[fish] == other.hosts[fish]

  if one.hosts[fish] is some(host) { agree_on_enclosing(one, other, host, fish) }
  if other.hosts[fish] is some(host) { agree_on_enclosing(one, other, host, fish) }
  if one.hosts[fish] is some(host) and other.hosts[fish] is some(rival) {
    // Each of the two hosts then encloses the other, so they're the same fish.
    prove encloses(one, rival, host) and encloses(one, host, rival)
  }
}

// It's enough to ask about two victims, in either order.
pub proof fn some_question_tells_apart(one: Nesting, other: Nesting) {
  require one.is_complete() and other.is_complete() and one.size() == other.size() and one != other
  claim any question: Question {
    0 < question.first < question.second and question.tells_apart(one, other)
  }

  if every first in 0..one.size() {
    every second in 0..one.size() {
      one.innermost(first, second) == other.innermost(first, second)
    }
  } {
    prove every fish in 0..one.size() { one.hosts[fish] == other.hosts[fish] } by {
      answers_settle_the_nesting(one, other, fish)
    }

    hosts_settle_a_nesting(one, other)
  } else {
    prove every first in 0..one.size() {
      every second in 0..one.size() {
        if one.innermost(first, second) != other.innermost(first, second) {
          0 < first
            and 0 < second
            and Question { first: min(first, second), second: max(first, second) }.tells_apart(
              one, other,
            )
        }
      }
    } by {
      swallower_holds_everyone(one, first)
      swallower_holds_everyone(one, second)
      swallower_holds_everyone(other, first)
      swallower_holds_everyone(other, second)
    }
  }
}

proof fn agree_on_enclosing(one: Nesting, other: Nesting, outer: Fish, inner: Fish) {
  require one.size() == other.size() and outer < one.size() and inner < one.size()
  require one.innermost(outer, inner) == other.innermost(outer, inner)
  claim encloses(one, outer, inner) == encloses(other, outer, inner)
}

// Any nesting can be drawn: a victim can be taken out, or put in any fish that it doesn't hold.
pub proof fn only_circles_are_refused(drawing: Nesting, fish: Fish, host: Fish) {
  require 0 < fish < drawing.size() and host < drawing.size()
  claim drawing.can_move(fish, none)
  claim drawing.can_move(fish, host) == not encloses(drawing, fish, host)
}
