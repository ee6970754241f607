// How a finished round compares with the solver's.

pub type Stars = Int where 0 <= it <= 3

// `is_settled` is whether the player's notes allowed just one nesting. A right drawing fits them,
// so it was a gamble if they didn't. `hints` counts only those that were paid for.
pub data Score {
  is_right: Bool,
  is_settled: Bool,
  asked: Size,
  hints: Size = 0,
  solver_asked: Size,
}

pub type Outcome = wrong | lucky | beat_solver | tied_solver | unpacked

pub fn Score.outcome(self) -> Outcome {
  claim (result == :wrong) == not @is_right
  claim (result == :lucky) == (@is_right and not @is_settled)
  claim (result == :beat_solver)
    == (@is_right and @is_settled and @hints == 0 and @asked < @solver_asked)
  claim (result == :tied_solver)
    == (@is_right and @is_settled and @hints == 0 and @asked == @solver_asked)

  if not @is_right { return :wrong }
  if not @is_settled { return :lucky }
  if @hints > 0 { return :unpacked }
  if @asked < @solver_asked { return :beat_solver }
  if @asked == @solver_asked { :tied_solver } else { :unpacked }
}

// A right drawing gets one star, two within half as many questions again as the solver asked, and
// three for matching it without a gamble or a hint. Each hint counts as a question.
pub fn Score.stars(self) -> Stars {
  claim (result > 0) == @is_right
  claim (result == 3) == (@is_right and @is_settled and @hints == 0 and @asked <= @solver_asked)

  // Half of an odd number isn't rounded up: against the solver's 7, 10 gets two stars and 11 one.
  claim (result >= 2) == (@is_right and 2 * (@asked + @hints) <= 3 * @solver_asked)

  if not @is_right { return 0 }
  if @is_settled and @hints == 0 and @asked <= @solver_asked { return 3 }
  if Int(@asked) + @hints <= @two_star_limit() { 2 } else { 1 }
}

pub fn Score.two_star_limit(self) -> Int { Int(@solver_asked) + @solver_asked / 2 }

pub proof fn fewer_questions_never_score_less(score: Score, fewer: Size) {
  require fewer <= score.asked
  claim Score { ..score, asked: fewer }.stars() >= score.stars()
}

pub proof fn a_hint_never_scores_more_than_a_question(score: Score, asked: Size, hints: Size) {
  require asked == score.asked - 1 and hints == score.hints + 1
  claim Score { ..score, asked, hints }.stars() <= score.stars()
}

test "the stars change just after the solver's score, and just after half as many again" {
  score = Score { is_right: true, is_settled: true, asked: 0, solver_asked: 8 }
  expect [7, 8, 9, 12, 13].map(asked => Int(Score { ..score, asked }.stars())) == [3, 3, 2, 2, 1]
}

test "half of an odd score is rounded down" {
  score = Score { is_right: true, is_settled: true, asked: 0, solver_asked: 7 }
  expect [7, 8, 10, 11].map(asked => Int(Score { ..score, asked }.stars())) == [3, 2, 2, 1]
}

test "a right gamble gets two stars up to half as many again, however few were asked" {
  score = Score { is_right: true, is_settled: false, asked: 0, solver_asked: 7 }
  expect [0, 6, 7, 10, 11].map(asked => Int(Score { ..score, asked }.stars())) == [2, 2, 2, 2, 1]
}

test "hints count as questions, and even one rules out three stars and matching the solver" {
  score = Score { is_right: true, is_settled: true, asked: 4, solver_asked: 7 }
  scores = [0, 1, 3, 6, 7].map(hints => Score { ..score, hints })
  expect scores.map(it => Int(it.stars())) == [3, 2, 2, 2, 1]
  expect scores[1..].all(it => it.outcome() == :unpacked)
  expect Score { ..score, asked: 7, hints: 1 }.outcome() == :unpacked
  expect Score { ..score, is_settled: false, hints: 1 }.outcome() == :lucky
}
