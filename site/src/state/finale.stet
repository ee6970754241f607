// The end of a round, when the truth is shown and everyone is coughed up.
import ../rules/coughing { Cough, next_cough }
import ../rules/nesting { Nesting }
import ./game

// A fish is first squeezed up to its host's mouth, and then flies out.
pub type Beat = rumbling | heaving(Cough) | spitting(Cough)
pub data Show { sea: Nesting, beat: Beat }

// What the tank can show once the coughing is over.
pub table Exhibit | title: Str {
  freed           | "Set free"
  truth           | "The truth"
  drawing         | "Your drawing"
}

pub var show: Show? = none
pub var exhibit = Exhibit.freed

pub live misplaced = game.round.misplaced() else []

// The score is held back until the last fish is out.
pub live score = if @show is none { game.score } else { none }

pub fn begin() {
  game.finish()
  play()
}

pub action play() {
  restart if running

  var sea = game.round.truth() else return
  @exhibit = :freed
  @show = Show { sea, beat: :rumbling }
  await sleep(2s)
  while next_cough(sea) is some(cough) {
    @show = Show { sea, beat: :heaving(cough) }
    await sleep(450ms)
    sea.move(cough.fish, none)
    @show = Show { sea, beat: :spitting(cough) }
    await sleep(1050ms)
  }

  @show = none
}

pub fn choose(exhibit: Exhibit) { @exhibit = exhibit }

pub fn reset() {
  play.stop()
  @show = none
  @exhibit = :freed
}
