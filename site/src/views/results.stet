// The notebook's last page, which compares the player with the solver.
import widgets/tabs

import ../rules/census { countdown }
import ../rules/score { Outcome, Score }
import ../state/dining
import ../state/game
import ../state/spotlight
import ./chart { Chart }
import ./notes { Notes }
import ./sharing { Sharing }
import ./stars { StarRow }

table Asker | title: Str {
  player    | "Your notes"
  solver    | "The solver’s notes"
}

pub view Results(score: Score) {
  var asker = Asker.player
  live clues = if @asker == :player { game.clues } else { game.solver_clues }

  fn show_notes_of(chosen: Asker) {
    @asker = chosen
    spotlight.point_at(none)
  }

  <header><h2>{title_for(score.outcome())}</h2><StarRow stars={score.stars()}/></header>
  <p class="summary">
    "You asked {score.asked.with_noun("question", "questions")}{hints_clause(score)}, and the solver asked {score.solver_asked}. "
    {postscript(score)}
  </p>
  <Chart yours={game.nestings_left} solvers={countdown(game.size, game.solver_clues)}/>
  <tabs.Tabs
    id="askers"
    aria-label="Notes"
    items={Asker.all}
    selected={@asker}
    on.select={show_notes_of(value)}
  >
    view label(asker) { {asker.title} }
  </tabs.Tabs>
  <tabs.Panel id="askers" class="panel">
    <Notes key={@asker} clues={@clues} drawing={game.round.drawing} label={@asker.title}/>
  </tabs.Panel>
  <NextSteps key={game.dinner}/>
}

view NextSteps() {
  <div class="next">
    <Sharing/>
    <button class="primary" on.click={dining.start_another()}>
      "Another {game.dinner.meal.name}"
    </button>
  </div>
}

table title_for(outcome: Outcome) -> Str {
  :wrong       => "Not this time"
  :lucky       => "A lucky guess"
  :beat_solver => "You beat the solver!"
  :tied_solver => "You tied the solver!"
  :unpacked    => "Dinner unpacked"
}

fn hints_clause(score: Score) -> Text {
  if score.hints == 0 { "" } else { " and took {score.hints.with_noun("hint", "hints")}" }
}

fn postscript(score: Score) -> Text {
  fitting = game.fitting_count.with_commas()
  match (score.is_right, score.is_settled) {
    (true, true) => "You left nothing to chance."
    (true, false) => "Your gamble paid off: {fitting} nestings still fit your notes."
    (false, true) => "Your notes were enough, but your drawing didn’t follow them."
    (false, false) => "Your notes still allowed {fitting} nestings."
  }
}
