// Dinners and notes that the rules' tests share.
import ./advice { Evidence }
import ./clues { Clue, Question, consult }
import ./nesting { Fish, Nesting, every_finishing, nested }

// These are all the nestings of six fish. A test draws one by its rank.
pub const six_fish = every_finishing(Nesting(6))

pub type Rank = Size where it < 1296
pub type Victim = Fish where 1 <= it <= 5
pub type AnyFish = Fish where it <= 5

// The answer about each pair, but for one that names a fish twice.
pub fn notes_on(dinner: Nesting, pairs: [(Victim, AnyFish)]) -> List<Clue> {
  questions = pairs.map(((first, second)) => Question { first, second })
  questions.filter(it => it.is_proper(dinner.size())).map(it => consult(dinner, it))
}

// The swallower holds 1 and 3, and 1 holds 2.
pub fn tiny_dinner() -> Nesting { nested([0, 1, 0]) }

pub fn tiny_evidence(pairs: [(Victim, AnyFish)]) -> Evidence {
  Evidence(4, notes_on(tiny_dinner(), pairs))
}
