// How a finished round compares with the solver's.

pub type Stars = Int where 0 <= it <= 3

pub data Score { is_right: Bool, asked: Size, solver_asked: Size }

// A right drawing gets one star, two within half as many questions again as the solver asked, and
// three for matching it.
pub fn Score.stars(self) -> Stars {
  claim (result > 0) == @is_right
  claim (result == 3) == (@is_right and @asked <= @solver_asked)

  // Half of an odd number isn't rounded up: against the solver's 7, 10 gets two stars and 11 one.
  claim (result >= 2) == (@is_right and 2 * @asked <= 3 * @solver_asked)

  if not @is_right { return 0 }
  if @asked <= @solver_asked { return 3 }
  if @asked <= @two_star_limit() { 2 } else { 1 }
}

pub fn Score.two_star_limit(self) -> Int { Int(@solver_asked) + @solver_asked / 2 }

pub proof fn fewer_questions_never_score_less(score: Score, fewer: Size) {
  require fewer <= score.asked
  claim Score { ..score, asked: fewer }.stars() >= score.stars()
}

test "the stars change just after the solver's score, and just after half as many again" {
  stars =
    [7, 8, 9, 12, 13].map(asked => Int(Score { is_right: true, asked, solver_asked: 8 }.stars()))
  expect stars == [3, 3, 2, 2, 1]
}

test "half of an odd score is rounded down" {
  stars = [7, 8, 10, 11].map(asked => Int(Score { is_right: true, asked, solver_asked: 7 }.stars()))
  expect stars == [3, 2, 2, 1]
}
