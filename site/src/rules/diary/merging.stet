// How the tabs that play one dinner share its round.
part of diary

pub data Move { fish: Fish, host: Fish? }

// A tab that was asleep may have missed what another did, so its round is added to what's saved.
fn Sitting.followed_by(self, latest: Sitting, move: Move?) -> Sitting {
  if @is_over { return self }
  unheard = latest.questions.filter(asked => not @questions.any(it => it.is_same_as(asked)))
  paid_hints = @paid_hints + latest.paid_hints.filter(gist => not @paid_hints.has(gist))
  var drawing = @drawing()
  if move is some(made) { drawing.move(made.fish, made.host) }
  hosts = if latest.is_over { latest.hosts } else { drawing.hosts }
  Sitting { ..latest, questions: @questions + unheard, paid_hints, hosts }
}
