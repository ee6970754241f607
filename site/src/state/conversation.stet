// What passes between the player and the naturalist: the fish that are picked, and her latest news.
import ../rules/clues { Clue, Question }
import ../rules/hints { Hint }
import ../rules/nesting { Fish }
import ./game

// The latest thing that the naturalist has to remark on.
pub type News =
  | arrived
  | answered(Clue)
  | reminded(Clue)
  | hinted(Hint)
  | needs_no_hint
  | redrawn
  | refused(fish: Fish, host: Fish)

pub var news = News.arrived

// The fish that the player has named, oldest first. There are never more than two.
pub var picked: List<Fish> = []

pub live question: Question? = if @picked is [first, second] {
  Question { first, second }
} else {
  none
}

pub live hint: Hint? = if @news is :hinted(given) { given } else { none }

// Picks a fish, or lets it go if it's picked already. A third fish takes the oldest one's place.
pub fn pick(fish: Fish) {
  if game.round.is_over { return }
  if @news is :hinted(_) | :needs_no_hint { @news = :arrived }
  if @picked.has(fish) { return @picked.retain(other => other != fish) }
  if @picked.size == 2 { _ = @picked.remove(0) }
  @picked.push(fish)
}

pub fn let_go() { @picked = [] }

// She speaks of picked fish before any news, so they're let go.
pub fn announce(take news: News) {
  @news = news
  let_go()
}

pub fn ask_about_picked() {
  if @question is some(asked) { ask_about(asked) }
}

pub fn ask_about(question: Question) {
  is_free = game.round.is_free(question)
  clue = game.ask(question) else return
  announce(if is_free { :reminded(clue) } else { :answered(clue) })
}
