// Asking for a hint. The first that's paid for costs the third star, so it's warned of.
import widgets/dialog

import ./conversation
import ./game
import ./other_tabs

// She has a hint to give unless the drawing is certain.
live needs_warning =
  not game.round.is_over and game.round.paid_hints.is_empty() and game.standing_at_cough != :certain

// The notes scroll to the first that's cited whenever this changes, as it does even for a hint
// that's the same as the last. Its value means nothing.
pub var scroll_signal = 0

pub action request() {
  skip if running

  // A tab that was asleep would otherwise charge for a hint, catch up, and so take the hint away.
  other_tabs.check_for_missed_saves()
  if @needs_warning {
    is_sure = await dialog.confirm(
      "Take a hint?",
      "Each hint counts as a question for your stars, and a round with a hint earns two at most.",
      accept: "Take a hint",
      decline: "Keep going",
    )
    if not is_sure { return }
  }

  if game.round.is_over { return }
  conversation.announce(
    if game.take_hint() is some(given) { :hinted(given) } else { :needs_no_hint }
  )
  @scroll_signal += 1
}

// Another tab may end the round meanwhile, or pay for its first hint.
task withdraw_warning {
  run while not @needs_warning

  request.stop()
}
