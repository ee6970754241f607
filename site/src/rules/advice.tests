import ./clues { Question, consult }
import ./dinner { Dinner }
import ./examples { tiny_dinner, tiny_evidence }
import ./nesting { Fish, every_finishing, nested }

const seven_fish = every_finishing(Nesting(7))

type Victim = Fish where 1 <= it <= 6

test "at a lunch she counts and remarks as trying all 16,807 nestings would" (
  number: u8,
  pairs: List<(Victim, Victim)>,
) {
  set_time_limit(2m)
  secret = Dinner { meal: :lunch, number: Int(number) + 1 }.deal()
  var clues = List<Clue>(), fitting = copy seven_fish
  for (first, second) in pairs {
    if first == second { continue }
    clue = consult(secret, Question { first, second })
    before = fitting.size
    clues.push(clue)
    fitting.retain(nesting => clue.is_true_of(nesting))

    evidence = Evidence(7, clues)
    expect evidence.fitting_count() == fitting.size
    expect evidence.progress()
      == if fitting.size == before {
        Progress.implied
      } else if fitting.size == 1 {
        :settled
      } else {
        :narrowed(fitting.size)
      }

    expect evidence.standing_at_cough(secret)
      == if fitting.size == 1 { Standing.certain } else { :gamble(fitting.size) }
  }
}

test "a drawing goes from unfinished, to a gamble, to certain" {
  expect tiny_evidence([]).standing(Nesting(4)) == :unfinished(3)
  expect tiny_evidence([]).standing(tiny_dinner()) == :gamble(16)
  expect tiny_evidence([(1, 2)]).standing(tiny_dinner()) == :gamble(5)
  expect tiny_evidence([(1, 2), (1, 3)]).standing(tiny_dinner()) == :certain
}

test "notes that settle the dinner don't excuse a drawing that goes against them" {
  settled = tiny_evidence([(1, 2), (1, 3)])
  expect settled.standing(nested([0, 0, 1])) == :contradicted(2)
  expect settled.standing_at_cough(nested([0, 0, 0])) == :contradicted(1)
  expect settled.standing_at_cough(Nesting(4)) == :unfinished(3)
}

test "a cross comes before open water while drawing, and after it at the cough" {
  var drawing = Nesting(4)
  drawing.move(1, 2)
  expect tiny_evidence([(1, 2)]).standing(drawing) == :contradicted(1)
  expect tiny_evidence([(1, 2)]).standing_at_cough(drawing) == :unfinished(2)
}
