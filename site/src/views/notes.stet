// A list of answers, written with small pictures of the fish.
import icons { Icon }
import page

import ../picture/fish_art { Body }
import ../picture/species { initial_of, species_of }
import ../rules/clues { Agreement, Clue }
import ../rules/nesting { Fish, Nesting, swallower }
import ../state/hinting
import ../state/spotlight
import ./wording { answer_sentence, held_fish }

// Each note is marked with how `drawing` stands against it. A list that's growing stays
// scrolled to its newest note. `cited` has the positions of those that a hint cites, which are
// highlighted and scrolled to.
pub view Notes(
  clues: List<Clue>,
  drawing: Nesting,
  label: Str,
  is_growing: Bool = false,
  cited: List<Size> = [],
) {
  // A round's first hint shortens the list, and `follow` would then pull it away from the cited
  // note. So that's off until the next note.
  var is_held = false

  task follow_again {
    restart on clues

    @is_held = false
  }

  // `Window.scroll_into_view` would scroll the page too, and take a phone away from the hint.
  task show_first_cited {
    run while not cited.is_empty()
    restart on hinting.times_hinted

    @is_held = true
    await next_draw()
    first = page.rect("#notes > :first-child") else return
    first_cited = page.rect("#notes > .cited") else return
    top = (first_cited.y - first.y).to_int() else panic("a note has a finite place")
    Window.scroll("notes", 0, top)
  }

  <ol
    id="notes"
    class="notes"
    aria-label={label}
    follow={if is_growing and not @is_held { clues.size }}
  >
    for index, clue in clues key index {
      <li
        tabindex="0"
        class.cited={cited.has(Size(index))}
        on.pointerenter={spotlight.point_at(clue)}
        on.pointerleave={spotlight.point_at(none)}
        on.focus={spotlight.point_at(clue)}
        on.blur={spotlight.point_at(none)}
      >
        <span class="sr-only sentence">{answer_sentence(clue)}</span>
        <Shorthand clue={clue}/>
        <Mark agreement={clue.compare_with(drawing)}/>
      </li>
    }
  </ol>
}

pub table meaning_of(agreement: Agreement) -> Str {
  :agrees  => "Your drawing agrees"
  :undrawn => "Not drawn yet"
  :clashes => "Your drawing contradicts this"
}

pub view Mark(agreement: Agreement) {
  live label = meaning_of(agreement)

  <span class="mark {agreement.name}" role="img" aria-label={@label} data-tip={@label}>
    match agreement {
      :agrees => <Icon name={icons.check}/>
      :undrawn => <Icon name={icons.circle_dashed}/>
      :clashes => <Icon name={icons.x}/>
    }
  </span>
}

pub view Shorthand(clue: Clue) {
  <span class="shorthand" aria-hidden="true">
    if held_fish(clue) is some(held) {
      <Tag fish={clue.answer}/>" holds "<Tag fish={held}/>
    } else {
      <Tag fish={clue.question.first}/>
      " & "
      <Tag fish={clue.question.second}/>
      " meet in "
      <Tag fish={clue.answer}/>
    }
  </span>
}

view Tag(fish: Fish) {
  <span class="tag" class.pale={fish == swallower} style.color={species_of(fish).color}>
    <b>{initial_of(fish)}</b>
    <svg viewBox={if fish == swallower { "-126 -64 252 128" } else { "-58 -32 116 64" }}>
      <Body fish={fish} is_still/>
    </svg>
  </span>
}
