// A list of answers, written with small pictures of the fish.
import ../picture/fish_art { Body }
import ../picture/species { initial_of, species_of }
import ../rules/clues { Clue }
import ../rules/nesting { Fish, swallower }
import ../state/spotlight
import ./wording { answer_sentence, held_fish }

pub view Notes(clues: List<Clue>, label: Str) {
  <ol class="notes" aria-label={label} follow={clues.size}>
    for index, clue in clues key index {
      <li
        tabindex="0"
        on.pointerenter={spotlight.point_at(clue)}
        on.pointerleave={spotlight.point_at(none)}
        on.focus={spotlight.point_at(clue)}
        on.blur={spotlight.point_at(none)}
      >
        <span class="sr-only sentence">{answer_sentence(clue)}</span>
        <span class="shorthand" aria-hidden="true"><Shorthand clue={clue}/></span>
      </li>
    }
  </ol>
}

view Shorthand(clue: Clue) {
  if held_fish(clue) is some(held) {
    <Tag fish={clue.answer}/>" holds "<Tag fish={held}/>
  } else {
    <Tag fish={clue.question.first}/>
    " & "
    <Tag fish={clue.question.second}/>
    " meet in "
    <Tag fish={clue.answer}/>
  }
}

view Tag(fish: Fish) {
  <span class="tag" style.color={species_of(fish).color}>
    <b>{initial_of(fish)}</b>
    <svg viewBox={if fish == swallower { "-126 -64 252 128" } else { "-58 -32 116 64" }}>
      <Body fish={fish} is_still/>
    </svg>
  </span>
}
