// The end of a round, when the truth is shown and everyone is coughed up.
import ../rules/coughing { Cough, next_cough }
import ../rules/dinner { Meal }
import ../rules/nesting { Nesting }
import ../rules/score { Stars }
import ./game
import ./moving
import ./saved

// A fish is first squeezed up to its host's mouth, and then flies out.
pub type Beat = rumbling | heaving(Cough) | spitting(Cough)
pub data Show { sea: Nesting, beat: Beat }

// What the tank can show once the coughing is over.
pub table Exhibit | title: Str {
  freed           | "Set free"
  truth           | "The truth"
  drawing         | "Your drawing"
}

pub var show: Show? = none
pub var exhibit = Exhibit.freed

pub live misplaced = game.round.misplaced() else []

// The score is held back until the last fish is out.
pub live score = if @show is none { game.score } else { none }

// So are the stars. They're saved at the cough, and the meal's earlier best shows meanwhile.
var earlier_best: Stars? = none

pub fn best(meal: Meal) -> Stars {
  if meal == game.dinner.meal and @earlier_best is some(stars) { return stars }
  saved.diary.best(meal)
}

pub fn begin() {
  @earlier_best = saved.diary.best(game.dinner.meal)
  game.finish()
  moving.start_afresh()
  play()
}

pub action play() {
  restart if running

  var sea = game.round.truth() else return
  @exhibit = :freed
  @show = Show { sea, beat: :rumbling }
  await sleep(2s)
  while next_cough(sea) is some(cough) {
    @show = Show { sea, beat: :heaving(cough) }
    await sleep(450ms)
    sea.move(cough.fish, none)
    @show = Show { sea, beat: :spitting(cough) }
    await sleep(1050ms)
  }

  end_show()
}

fn end_show() {
  @show = none
  @earlier_best = none
}

pub fn choose(exhibit: Exhibit) { @exhibit = exhibit }

pub fn reset() {
  play.stop()
  end_show()
  @exhibit = :freed
}
