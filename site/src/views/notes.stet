// A list of answers, written with small pictures of the fish.
import icons { Icon }

import ../picture/fish_art { Body }
import ../picture/species { initial_of, species_of }
import ../rules/clues { Agreement, Clue }
import ../rules/nesting { Fish, Nesting, swallower }
import ../state/spotlight
import ./wording { answer_sentence, held_fish }

// Each note is marked with how `drawing` stands against it. `cited` has the positions of those to
// highlight.
pub view Notes(
  clues: List<Clue>,
  drawing: Nesting,
  label: Str,
  follows_newest: Bool = false,
  cited: List<Size> = [],
) {
  <ol id="notes" class="notes" aria-label={label} follow={if follows_newest { clues.size }}>
    for index, clue in clues key index {
      <li
        tabindex="0"
        class.cited={cited.has(Size(index))}
        on.pointerenter={spotlight.point_at(clue)}
        on.pointerleave={spotlight.point_at(none)}
        on.focus={spotlight.point_at(clue)}
        on.blur={spotlight.point_at(none)}
      >
        <span class="sr-only sentence">{answer_sentence(clue)}</span>
        <Shorthand clue={clue}/>
        <Mark agreement={clue.compare_with(drawing)}/>
      </li>
    }
  </ol>
}

pub table meaning_of(agreement: Agreement) -> Str {
  :agrees  => "Your drawing agrees"
  :undrawn => "Not drawn yet"
  :clashes => "Your drawing contradicts this"
}

pub view Mark(agreement: Agreement) {
  live label = meaning_of(agreement)

  <span class="mark {agreement.name}" role="img" aria-label={@label} data-tip={@label}>
    match agreement {
      :agrees => <Icon name={icons.check}/>
      :undrawn => <Icon name={icons.circle_dashed}/>
      :clashes => <Icon name={icons.x}/>
    }
  </span>
}

pub view Shorthand(clue: Clue) {
  <span class="shorthand" aria-hidden="true">
    if held_fish(clue) is some(held) {
      <Tag fish={clue.answer}/>" holds "<Tag fish={held}/>
    } else {
      <Tag fish={clue.question.first}/>
      " & "
      <Tag fish={clue.question.second}/>
      " meet in "
      <Tag fish={clue.answer}/>
    }
  </span>
}

view Tag(fish: Fish) {
  <span class="tag" class.pale={fish == swallower} style.color={species_of(fish).color}>
    <b>{initial_of(fish)}</b>
    <svg viewBox={if fish == swallower { "-126 -64 252 128" } else { "-58 -32 116 64" }}>
      <Body fish={fish} is_still/>
    </svg>
  </span>
}
