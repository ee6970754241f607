// What the naturalist says at each moment.
import ../picture/species { name_of }
import ../state/conversation
import ../state/finale
import ../state/game
import ./wording { answer_sentence, hint_sentence, reason_sentence, whereabouts }

// An answer has an objection too, if the notes now rule out the drawing.
pub data Remark { headline: Text, detail: Text, objection: Text? = none }

pub live remark = match finale.show {
  some(show) => remark_on_beat(show.beat)
  none => if game.round.is_over { verdict() } else { remark_on_picks() }
}

fn remark_on_picks() -> Remark {
  match conversation.picked {
    [only] => Remark {
      headline: "The {name_of(only)}, and who else?",
      detail: "Pick a second fish.",
    }
    [first, second] => Remark {
      headline: "The {name_of(first)} and the {name_of(second)}.",
      detail: "Shall I name the innermost fish that is or contains both?",
    }
    else => remark_on(conversation.news)
  }
}

fn remark_on(news: conversation.News) -> Remark {
  match news {
    :arrived if not game.clues.is_empty() => remark_on_drawing()
    :arrived => Remark {
      headline: "The swallower ate all {game.size - 1} of these fish. Some had already dined.",
      detail: "Pick any two, and I’ll name the innermost fish that is or contains both.",
    }
    :refused(fish, host) => Remark {
      headline: "The {name_of(fish)} can’t go inside a fish that it holds.",
      detail: "Take the {name_of(host)} out of it first.",
    }
    :hinted(hint) => Remark {
      headline: hint_sentence(hint.gist),
      detail: reason_sentence(hint.reason),
    }
    :needs_no_hint => Remark { headline: "You need no hint. Make the swallower cough!", detail: "" }
    :redrawn => remark_on_drawing()
    :answered(clue) => Remark {
      headline: answer_sentence(clue),
      detail: progress(),
      objection: objection(),
    }
    :reminded(clue) => Remark {
      headline: answer_sentence(clue),
      detail: "You knew that already, so I shan’t count it.",
      objection: objection(),
    }
  }
}

fn objection() -> Text? {
  if game.standing is :contradicted(_) | :ruled_out { remark_on_drawing().headline } else { none }
}

fn remark_on_drawing() -> Remark {
  all_placed = "Everyone has a place, and every note agrees."
  match game.standing {
    :contradicted(crosses) => Remark {
      headline: "That drawing contradicts {crosses} of your notes.",
      detail: "I’ve put a cross beside each. Point at one to see which fish it’s about.",
    }
    :ruled_out => Remark {
      headline: "Taken together, your notes rule out that drawing.",
      detail: "A fish already placed will have to move.",
    }
    :unfinished(loose) => Remark {
      headline: "Nothing there contradicts your notes.",
      detail: "You have {loose} more fish to put inside someone.",
    }
    :gamble(among) => Remark {
      headline: all_placed,
      detail: "But it’s only one of {among.with_commas()} nestings that fit. Ask again, or gamble.",
    }
    :certain => Remark {
      headline: all_placed,
      detail: "No other nesting fits. Make the swallower cough!",
    }
  }
}

fn progress() -> Text {
  match game.evidence.progress() {
    :implied => "Your notes had implied as much, I’m afraid."
    :settled => "That settles it. Only one nesting fits your notes."
    :narrowed(left) => "That leaves {left.with_commas()} possible nestings."
  }
}

fn remark_on_beat(beat: finale.Beat) -> Remark {
  match beat {
    :rumbling => Remark {
      headline: "Here is the dinner as it really is.",
      detail: "Now, a pinch of pepper. Stand well back.",
    }
    :heaving(cough) | :spitting(cough) => Remark {
      headline: "The {name_of(cough.host)} coughs up the {name_of(cough.fish)}.",
      detail: if finale.misplaced.has(cough.fish) {
        "Oh dear. You had it {whereabouts(game.round.drawing, cough.fish)}."
      } else {
        "Just as you drew it."
      },
    }
  }
}

fn verdict() -> Remark {
  wrong = finale.misplaced.size
  Remark {
    headline: "Everyone is out, and not a scale harmed.",
    detail: if wrong == 0 {
      "You had every fish in the right belly."
    } else {
      "You had {wrong} of the {game.size - 1} in the wrong place."
    },
  }
}
