// The ship's naturalist, who answers questions and offers whatever can be done next.
import ../picture/portrait { Portrait }
import ../picture/species { name_of }
import ../state/game
import ./wording { answer_sentence }

data Remark { headline: Text, detail: Text }

live remark = match game.picked {
  [only] => Remark { headline: "The {name_of(only)}, and who else?", detail: "Pick a second fish." }
  [first, second] => Remark {
    headline: "The {name_of(first)} and the {name_of(second)}.",
    detail: "Shall I name the innermost fish that is or contains both?",
  }
  else => remark_on(game.news)
}

fn remark_on(news: game.News) -> Remark {
  match news {
    :arrived => Remark {
      headline: "This swallower has eaten all {game.size - 1} of these fish, and some had eaten each other first.",
      detail: "Pick any two, and I’ll name the innermost fish that is or contains both.",
    }
    :answered(clue) => Remark { headline: answer_sentence(clue), detail: progress() }
    :reminded(clue) => Remark {
      headline: answer_sentence(clue),
      detail: "You knew that already, so I shan’t count it.",
    }
  }
}

fn progress() -> Text {
  if game.nestings_left is [.., before, after] and before == after {
    return "Your notes had implied as much, I’m afraid."
  }

  if game.fitting_count == 1 { return "That settles it. Only one nesting fits your notes." }
  "That leaves {game.fitting_count.with_commas()} possible nestings."
}

pub view Naturalist() {
  <section class="naturalist" aria-label="The ship’s naturalist">
    <Portrait/>
    <div class="speech" role="status">
      <p class="headline">{@remark.headline}</p>
      <p class="detail">{@remark.detail}</p>
    </div>
    <div class="offers" tabindex="-1"><Offers/></div>
  </section>
}

view Offers() {
  <button class="primary ask" disabled={game.question is none} on.click={game.ask()}>"Ask"</button>
}
