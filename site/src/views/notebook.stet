// The page of the naturalist's notebook that has the score and the answers so far.
import ../state/finale
import ../state/game
import ./cough_button { CoughButton }
import ./prospect_line { ProspectLine }
import ./results { Results }
import ./running_notes { RunningNotes }
import ./wording { short_count }

pub view Notebook() {
  if finale.score is some(score) {
    <Results score={score}/>
  } else {
    <Progress/>
  }
}

view Progress() {
  <dl class="figures">
    <div><dt>"You’ve asked"</dt><dd>{game.clues.size}</dd></div>
    <div><dt>"Solver needs"</dt><dd>{game.solver_score}</dd></div>
    <div><dt>"Nestings that fit"</dt><dd>{short_count(game.fitting_count)}</dd></div>
  </dl>
  <Certainty/>
  if not game.round.paid_hints.is_empty() {
    <p class="hints-taken">
      "You’ve taken {game.round.paid_hints.size.with_noun("hint", "hints")}."
    </p>
  }
  <h2>"Notes"</h2>
  if game.clues.is_empty() {
    if not game.round.is_over { <Directions/> }
  } else {
    <RunningNotes/>
  }

  if not game.round.is_over { <ProspectLine/><CoughButton/> }
}

view Directions() {
  <p class="blank">"Nothing yet. Size is no guide, so you’ll have to ask."</p>
  <ol class="directions">
    <li><b>"Ask."</b>" Pick two fish, and learn the smallest belly that holds them both."</li>
    <li><b>"Draw."</b>" Drag each fish into the one that swallowed it. Moves are free."</li>
    <li><b>"Cough."</b>" You get one try. Can you get there in as few questions as the solver?"</li>
  </ol>
}

// A good question divides the count, so the bar goes by its logarithm.
view Certainty() {
  live percent = 100.0 * (1.0 - F64(game.fitting_count).ln() / F64(game.nestings_left[0]).ln())

  <div
    class="certainty"
    role="progressbar"
    aria-label="Mystery solved"
    aria-valuenow={@percent.to_fixed(0)}
  >
    <div style.width="{@percent}%"></div>
  </div>
}
