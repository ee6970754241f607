// Questions, their answers, and how a drawing stands against them.
import json { Json }

import ./nesting { Fish, Nesting, finishes }
import ./reasons/fairness
import ./reasons/finishing

pub data Question { first: Fish, second: Fish }
pub data Clue { question: Question, answer: Fish }

pub Question is Json

// A clue is undrawn if it isn't true of the drawing yet, but could be once that's finished.
pub type Agreement = agrees | undrawn | clashes

// Whether it names two different fish, out of `size`.
pub fn Question.is_proper(self, size: Size) -> Bool {
  @first != @second and @first < size and @second < size
}

// It doesn't matter which fish is named first.
pub fn Question.is_same_as(self, other: Question) -> Bool {
  claim result
    == (min(@first, @second) == min(other.first, other.second)
      and max(@first, @second) == max(other.first, other.second))

  self == other or (@first == other.second and @second == other.first)
}

pub spec fn Question.tells_apart(self, one: Nesting, other: Nesting) -> Bool {
  @is_proper(one.size())
    and @is_proper(other.size())
    and one.innermost(@first, @second) != other.innermost(@first, @second)
}

// Whether the question is proper, and the answer is one of the same fish.
pub fn Clue.is_proper(self, size: Size) -> Bool { @question.is_proper(size) and @answer < size }

pub fn Clue.is_true_of(self, dinner: Nesting) -> Bool {
  @question.is_proper(dinner.size())
    and dinner.innermost(@question.first, @question.second) == @answer
}

// Whether a nesting finishes the drawing, and makes all the clues true.
pub spec fn fits(nesting: Nesting, drawing: Nesting, clues: [Clue]) -> Bool {
  finishes(nesting, drawing) and every clue in clues { clue.is_true_of(nesting) }
}

// Whether a nesting could be the dinner, for all that its size and the clues tell.
pub spec fn is_possible(nesting: Nesting, size: Size, clues: [Clue]) -> Bool {
  nesting.size() == size
    and nesting.is_complete()
    and every clue in clues { clue.is_true_of(nesting) }
}

// Whether the clues allow no two nestings.
pub spec fn is_settled(size: Size, clues: [Clue]) -> Bool {
  every one: Nesting {
    every other: Nesting {
      if is_possible(one, size, clues) and is_possible(other, size, clues) { one == other }
    }
  }
}

// Whether the clues leave a question's answer in doubt.
pub spec fn is_open(question: Question, size: Size, clues: [Clue]) -> Bool {
  any one: Nesting {
    any other: Nesting {
      is_possible(one, size, clues)
        and is_possible(other, size, clues)
        and question.tells_apart(one, other)
    }
  }
}

pub fn Clue.compare_with(self, drawing: Nesting) -> Agreement {
  require @question.is_proper(drawing.size())
  claim (result == :agrees) == @is_true_of(drawing)
  claim (result == :clashes)
    == not any finished: Nesting { finishes(finished, drawing) and @is_true_of(finished) }

  Question { first, second } = @question
  if drawing.innermost(first, second) is some(drawn) {
    proof finishing.joined_fish_keep_their_answer(drawing, first, second)
    return if drawn == @answer { :agrees } else { :clashes }
  }

  proof finishing.separate_fish_can_meet(drawing, first, second, @answer)
  can_meet = drawing.can_come_to_hold(@answer, first) and drawing.can_come_to_hold(@answer, second)
  if can_meet { :undrawn } else { :clashes }
}

// What the naturalist says. Both the player and the solver get their answers here.
pub fn consult(dinner: Nesting, question: Question) -> Clue {
  require dinner.is_complete() and question.is_proper(dinner.size())
  claim result.question == question and result.is_true_of(dinner)
  claim never panics

  // The swallower holds both fish, so there's always an answer.
  proof fairness.swallower_holds_everyone(dinner, question.first)
  proof fairness.swallower_holds_everyone(dinner, question.second)
  answer = dinner.innermost(question.first, question.second) else never
  Clue { question, answer }
}
