import ./examples { tiny_dinner, tiny_evidence }
import ./nesting { nested }

fn unsettled() -> Evidence { tiny_evidence([(1, 2)]) }

fn settled() -> Evidence { tiny_evidence([(1, 2), (1, 3)]) }

test "a drawing that's unfinished, or that goes against a note, is worth nothing" {
  drawing = each(Nesting(4), nested([0, 0, 0]))
  expect prospect_for(each(unsettled(), settled()), drawing, 0, 3).worth == :sure(0)
}

test "the only drawing that fits is sure of its stars, and has no need of room" {
  (hints, solver_asked, stars) = each((0, 2, 3), (1, 2, 2), (2, 2, 1), (0, 1, 1))
  expect prospect_for(settled(), tiny_dinner(), Size(hints), Size(solver_asked))
    == Prospect { worth: :sure(Stars(stars)), room: none }
}

test "a right gamble and a wrong one are worth the same" {
  drawing = each(tiny_dinner(), nested([0, 1, 2]))
  expect prospect_for(unsettled(), drawing, 0, 2).worth == :if_right(2)
  expect prospect_for(unsettled(), drawing, 3, 2).worth == :if_right(1)
}

fn room(hints: Size, solver_asked: Size) -> Room? {
  prospect_for(unsettled(), Nesting(4), hints, solver_asked).room
}

test "there's room for three stars until a hint, or until as many are asked as the solver's" {
  expect room(0, 7) == :for_three(6) and room(0, 2) == :for_three(1)
  expect room(0, 1) == :for_two(0)
}

test "against a solver's 7, there's room for two stars up to 10 questions and hints" {
  expect room(1, 7) == :for_two(8) and room(9, 7) == :for_two(0) and room(10, 7) is none
}
