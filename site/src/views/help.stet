// How to play, with a worked example.
import icons { Icon }
import widgets/dialog
import widgets/shortcuts

import ../picture/fish_art { Body, Name, Wall, placement }
import ../picture/layout { Tank, arrange, no_room }
import ../rules/clues { Agreement, Question, consult }
import ../rules/nesting { Nesting, swallower }
import ../state/keys
import ./notes { Mark, Shorthand, meaning_of }
import ./wording { answer_sentence }

const example = example_dinner()

const questions = [
  Question { first: 3, second: 4 },
  Question { first: 1, second: 4 },
  Question { first: 3, second: 5 },
]

fn example_dinner() -> Nesting {
  var dinner = Nesting(6)
  for (fish, host) in [(1, swallower), (2, 1), (3, 1), (4, 2), (5, swallower)] {
    dinner.move(Size(fish), host)
  }

  dinner
}

pub view HelpButton() {
  var is_open = false

  <button class="ghost" aria-label="How to play" on.click={@is_open = true}>
    <Icon name={icons.book_open}/><span class="wide-only">"How to play"</span>
  </button>
  if @is_open {
    <dialog.Dialog class="help" aria-label="How to play" on.close={@is_open = false}>
      <header>
        <h2>"How to play"</h2>
        <button class="ghost icon" aria-label="Close" on.click={@is_open = false}>
          <Icon name={icons.x}/>
        </button>
      </header>
      <Help/>
    </dialog.Dialog>
  }
}

view Help() {
  <p>
    "A black swallower can gulp prey larger than itself, and this one has eaten the whole "
    "neighborhood. Every other fish sits directly inside exactly one fish. Size is no guide, and "
    "the order within a belly never matters."
  </p>
  <Example/>
  <h3>"The mark beside each note"</h3>
  <ul class="legend">
    for agreement in Agreement.all {
      <li><span aria-hidden="true"><Mark agreement={agreement}/></span>{meaning_of(agreement)}</li>
    }
  </ul>
  <h3>"Scoring"</h3>
  <p>
    "You get one try at the drawing, and a right one earns a star. It earns three if you asked no "
    "more questions than the solver, didn’t gamble and paid for no hint, and two if you asked up to "
    "half as many again. The solver asks the same kind of questions and sees only their answers. "
    "It never gambles, but you may."
  </p>
  <p>
    "It’s a gamble if your drawing fits your notes and another nesting fits them too. A gamble earns "
    "two stars at most. A right one gets two if you asked up to half as many again as the solver, "
    "rounded down, and otherwise one."
  </p>
  <p>
    "The line above “Make the swallower cough” says how many stars you’d earn by coughing now, or "
    "for a gamble, how many if you’re right. While several nestings fit your notes, it also says "
    "how many more questions three stars allow, or questions and hints for two. Reading it is free."
  </p>
  <h3>"Hints"</h3>
  <p>
    "If you’re stuck, press Hint. From your notes and your drawing alone, the naturalist names fish "
    "that can’t be where they are, and the notes that say so. Failing that, she names a fish that "
    "your notes have placed, or suggests a question. Her button makes that move, or asks that "
    "question at the usual price."
  </p>
  <p>
    "Each hint counts as a question for your stars, and a round with a hint earns two at most. A "
    "hint that you’ve paid for already is free, and so is being told that you need none."
  </p>
  <div class="wide-only">
    <h3>"Keys"</h3>
    <p>"Type a fish’s initial to pick it."</p>
    <shortcuts.Sheet commands={keys.commands}/>
  </div>
}

view Example() {
  live poses = arrange(example, :tall, no_room)

  <div class="example">
    <svg
      viewBox="0 0 {Tank.tall.width} {Tank.tall.height}"
      role="img"
      aria-label="An example dinner"
    >
      for fish in example.outermost_first() { <Wall fish={fish} pose={@poses[fish]}/> }
      for fish, pose in @poses key fish {
        <g transform={placement(pose)}><Body fish={fish}/><Name fish={fish} scale={pose.scale}/></g>
      }
    </svg>
    <ul>
      for index, question in questions key index {
        clue = consult(example, question)
        <li><Shorthand clue={clue}/><p>{answer_sentence(clue)}</p></li>
      }
    </ul>
  </div>
}
