// The ship's naturalist, who answers questions and offers whatever can be done next.
import ../picture/portrait { Portrait }
import ../picture/species { name_of }
import ../state/game
import ./offers { Offers }
import ./wording { answer_sentence }

data Remark { headline: Text, detail: Text }

live remark = match game.picked {
  [only] => Remark { headline: "The {name_of(only)}, and who else?", detail: "Pick a second fish." }
  [first, second] => Remark {
    headline: "The {name_of(first)} and the {name_of(second)}.",
    detail: "Shall I name the innermost fish that is or contains both?",
  }
  else => remark_on(game.news)
}

fn remark_on(news: game.News) -> Remark {
  match news {
    :arrived => Remark {
      headline: "This swallower has eaten all {game.size - 1} of these fish, and some had eaten each other first.",
      detail: "Pick two, and I’ll name the innermost fish that is or contains both. Then drag fish into bellies to draw what you learn.",
    }
    :refused(fish, host) => Remark {
      headline: "The {name_of(fish)} can’t go inside a fish that it holds.",
      detail: "Take the {name_of(host)} out of it first.",
    }
    :redrawn => remark_on_drawing()
    :answered(clue) => Remark { headline: answer_sentence(clue), detail: progress() }
    :reminded(clue) => Remark {
      headline: answer_sentence(clue),
      detail: "You knew that already, so I shan’t count it.",
    }
  }
}

fn remark_on_drawing() -> Remark {
  if game.clash_count > 0 {
    return Remark {
      headline: "That drawing contradicts {game.clash_count} of your notes.",
      detail: "I’ve put a cross beside each. Point at one to see which fish it’s about.",
    }
  }

  loose = game.round.drawing.loose().size
  if loose > 0 {
    return Remark {
      headline: "Nothing there contradicts your notes.",
      detail: "You have {loose} more fish to put inside someone.",
    }
  }

  Remark {
    headline: "Everyone has a place, and every note agrees.",
    detail: if game.fitting_count == 1 {
      "No other nesting fits. Make the swallower cough!"
    } else {
      "But it’s only one of {game.fitting_count.with_commas()} nestings that fit. Ask again, or gamble."
    },
  }
}

fn progress() -> Text {
  if game.nestings_left is [.., before, after] and before == after {
    return "Your notes had implied as much, I’m afraid."
  }

  if game.fitting_count == 1 { return "That settles it. Only one nesting fits your notes." }
  "That leaves {game.fitting_count.with_commas()} possible nestings."
}

pub view Naturalist() {
  <section class="naturalist" aria-label="The ship’s naturalist">
    <Portrait/>
    <div class="speech" role="status">
      <p class="headline">{@remark.headline}</p>
      <p class="detail">{@remark.detail}</p>
    </div>
    <Offers/>
  </section>
}
