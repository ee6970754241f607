// How the tabs that play one dinner share its round.
part of diary

pub data Move { fish: Fish, host: Fish? }

// A tab that was asleep may have missed what another did, so `latest`, the round as that tab has
// it, is added to the saved one.
fn Sitting.followed_by(self, latest: Sitting, move: Move?) -> Sitting {
  require not @is_over

  // No question that any tab paid for is forgotten, and nobody pays for one that no tab asked.
  claim result.questions.starts_with(@questions)
  claim every asked in latest.questions { result.questions.any(it => it.is_same_as(asked)) }
  claim every asked in result.questions { @questions.has(asked) or latest.questions.has(asked) }

  // So it is with hints.
  claim every gist: Gist {
    result.paid_hints.has(gist) == (@paid_hints.has(gist) or latest.paid_hints.has(gist))
  }

  // A round is judged by the drawing that the player could see at the cough. Until then no drawing
  // is lost: the only fish that moves is the one that the player moved, if it can go there.
  claim if latest.is_over {
    result.hosts == latest.hosts
  } else {
    result.hosts.size == @drawing().size() and every fish, host in result.hosts {
      if move is some(made) and made.fish == fish and @drawing().can_move(fish, made.host) {
        host == made.host
      } else {
        host == @drawing().hosts[fish]
      }
    }
  }

  // The tab's cough is saved, and a dinner that it plays no longer counts as left.
  claim result.is_over == latest.is_over and result.is_left == latest.is_left

  unheard = latest.questions.filter(asked => not @questions.any(it => it.is_same_as(asked)))
  paid_hints = @paid_hints + latest.paid_hints.filter(gist => not @paid_hints.has(gist))
  var drawing = @drawing()
  if move is some(made) { drawing.move(made.fish, made.host) }
  hosts = if latest.is_over { latest.hosts } else { drawing.hosts }
  Sitting { ..latest, questions: @questions + unheard, paid_hints, hosts }
}
