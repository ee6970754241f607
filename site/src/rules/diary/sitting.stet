// One dinner as it's saved, and how its round is rebuilt.
part of diary

// Only what the player did is saved. The answers are worked out again, so whatever is in storage,
// it can't put a false one in the notebook.
pub data Sitting {
  dinner: Dinner,
  questions: List<Question>,
  paid_hints: List<Gist> = [],
  hosts: List<Fish?>,
  is_over: Bool,

  // Whether the player has left it by New dinner, and hasn't opened or played it since.
  is_left: Bool = false,
}

Sitting is Json

pub fn Sitting.new(dinner: Dinner, round: Round) -> Sitting {
  claim result.paid_hints == round.paid_hints and not result.is_left

  questions = round.clues.map(clue => clue.question)
  Sitting {
    dinner,
    questions,
    paid_hints: round.paid_hints,
    hosts: round.drawing.hosts,
    is_over: round.is_over,
  }
}

pub fn Sitting.replay(self) -> Round {
  claim result.is_over == @is_over and result.drawing == @drawing()

  // The notebook has each question that was paid for, and no other.
  claim every clue in result.clues { @questions.has(clue.question) }
  claim every asked in @questions {
    not asked.is_proper(result.size())
      or asked.first == swallower
      or asked.second == swallower
      or result.clues.any(clue => clue.question.is_same_as(asked))
  }

  // So it is with hints.
  claim every gist: Gist { result.paid_hints.has(gist) == @paid_hints.has(gist) }

  var round = Round(@dinner.deal())
  for question in @questions { _ = round.ask(question) }
  for gist in @paid_hints { round.pay_for(gist) }
  round.redraw(@drawing())
  if @is_over { round.finish() }
  round
}

// A fish whose saved host makes no sense is left in open water.
fn Sitting.drawing(self) -> Nesting {
  claim result.size() == @dinner.meal.victims + 1
  claim every saved: Nesting {
    if saved.size() == result.size() and saved.hosts == @hosts { result.hosts == @hosts }
  }

  var drawing = Nesting(@dinner.meal.victims + 1)
  for fish, host in @hosts {
    invariant every saved: Nesting {
      if saved.size() == drawing.size() and saved.hosts == @hosts {
        every other, drawn in drawing.hosts {
          drawn == if other < fish { @hosts[other] } else { none }
        }
      }
    }

    // A move that closed a circle here would close one in the saved drawing too.
    prove every saved: Nesting {
      if saved.size() == drawing.size() and saved.hosts == @hosts and host is not none {
        drawing.can_move(fish, host)
      }
    } by {
      if host is some(outer) { bellies_stay(saved, drawing, fish, outer) }
    }

    drawing.move(fish, host)
  }

  drawing
}

// A dinner that has only been looked at has nothing in it to lose.
fn Sitting.is_played(self) -> Bool {
  claim result
    == (@is_over
      or @questions.size > 0
      or @paid_hints.size > 0
      or any host in @hosts { host is not none })

  @is_over
    or not @questions.is_empty()
    or not @paid_hints.is_empty()
    or @hosts.any(host => host is not none)
}

fn Sitting.is_waiting(self) -> Bool { @is_played() and not @is_over and not @is_left }
