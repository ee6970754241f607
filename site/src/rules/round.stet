// One dinner, from the first question to the cough.
import ./clues { Clue, Question, consult, is_possible }
import ./hints { Gist, Hint, hint_for }
import ./nesting { Fish, Nesting, swallower }
import ./reasons/fairness { swallower_holds_everyone }

// No other file can read `secret`. A round only gives answers about it until it's over.
pub type Round {
  secret: Nesting,
  pub readonly clues: List<Clue> = [],
  pub readonly paid_hints: List<Gist> = [],
  pub readonly drawing: Nesting,
  pub readonly is_over: Bool = false,
}
  claim @secret.is_complete() and @drawing.size() == @secret.size()
  // The notebook never holds a false answer.
  claim every clue in @clues { clue.is_true_of(@secret) }
  // Nobody pays twice for the same question.
  claim every later in 0..@clues.size {
    every earlier in 0..later {
      not @clues[earlier].question.is_same_as(@clues[later].question)
    }
  }
  // Or for the same hint.
  claim @paid_hints.all_distinct(gist => gist)
  // The dinner never changes, no note or paid hint is ever taken back, and there's no second try.
  claim every method {
    @secret == old @secret
      and @clues.starts_with(old @clues)
      and @paid_hints.starts_with(old @paid_hints)
      and (not old @is_over or identical(self, old self))
  }

// Until it's over, a round shows just what it would for any other dinner that its notes allow.
pub proof fn tells_only_its_notes(round: Round, rival: Nesting) {
  require not round.is_over and is_possible(rival, round.size(), round.clues)

  spec other = Round { ..round, secret: rival }
  claim other.size() == round.size() and other.truth() == round.truth()
  claim other.misplaced() == round.misplaced()
  claim every question: Question { other.is_free(question) == round.is_free(question) }
}

pub fn Round.new(take secret: Nesting) -> Round {
  require secret.is_complete()
  claim result.secret == secret and result.clues.is_empty() and not result.is_over
  claim result.paid_hints.is_empty()
  claim every host in result.drawing.hosts { host is none }

  Round { drawing: Nesting(secret.size()), secret }
}

pub fn Round.size(self) -> Size { @drawing.size() }

// A question is free if the player has its answer already, from the notebook or from knowing that
// the swallower holds everyone.
pub fn Round.is_free(self, question: Question) -> Bool {
  question.first == swallower
    or question.second == swallower
    or @clues.any(clue => clue.question.is_same_as(question))
}

// Answers a question, and writes it in the notebook unless it's free. The score is the number of
// clues there.
pub fn Round.ask(edit self, question: Question) -> Clue? {
  claim (result is none) == (@is_over or not question.is_proper(@size()))
  claim if result is some(clue) { clue.question == question and clue.is_true_of(@secret) }
  claim if result is some(clue) and not old @is_free(question) {
    @clues == old @clues + [clue]
  } else {
    @clues == old @clues
  }

  claim identical(self, Round { ..old self, clues: @clues })

  // A free answer tells nothing new: it's true of every dinner that the notes allow.
  claim if result is some(clue) {
    every rival: Nesting {
      if is_possible(rival, @size(), @clues) { clue.is_true_of(rival) }
    }
  }

  if @is_over or not question.is_proper(@size()) { return none }
  clue = consult(@secret, question)
  prove every rival: Nesting {
    if @is_free(question) and is_possible(rival, @size(), @clues) { clue.is_true_of(rival) }
  } by {
    swallower_holds_everyone(rival, question.first)
    swallower_holds_everyone(rival, question.second)
  }

  if not @is_free(question) { @clues.push(clue) }
  clue
}

// Gives a hint, and charges for it unless it's been paid for already. Being told that none is
// needed is free.
pub fn Round.take_hint(edit self) -> Hint? {
  require not @is_over
  claim result == hint_for(@drawing, @clues)
  claim if result is some(hint) and not (old @paid_hints).has(hint.gist) {
    @paid_hints == old @paid_hints + [hint.gist]
  } else {
    @paid_hints == old @paid_hints
  }

  claim identical(self, Round { ..old self, paid_hints: @paid_hints })

  hint = try hint_for(@drawing, @clues)
  @pay_for(hint.gist)
  hint
}

pub fn Round.pay_for(edit self, gist: Gist) {
  if not @is_over and not @paid_hints.has(gist) { @paid_hints.push(gist) }
}

// Changes the drawing, which costs nothing and tells nothing.
pub fn Round.redraw(edit self, take drawing: Nesting) {
  require drawing.size() == @size()
  claim identical(self, if @is_over { old self } else { Round { ..old self, drawing } })

  if not @is_over { @drawing = drawing }
}

pub fn Round.finish(edit self) {
  claim identical(self, Round { ..old self, is_over: true })

  @is_over = true
}

pub fn Round.truth(self) -> Nesting? {
  claim result == if @is_over { some(@secret) } else { none }

  if @is_over { @secret } else { none }
}

// The fish that were drawn in the wrong belly, or in none. The drawing is right if there are none.
pub fn Round.misplaced(self) -> List<Fish>? {
  claim (result is none) == not @is_over
  claim if result is some(wrong) {
    (every fish in 0..@size() {
      wrong.has(fish) == (@drawing.hosts[fish] != @secret.hosts[fish])
    }) and wrong.is_empty() == (@drawing.hosts == @secret.hosts)
  }

  if not @is_over { return none }
  @drawing.everyone().filter(fish => @drawing.hosts[fish] != @secret.hosts[fish])
}
