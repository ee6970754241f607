// Copying a link to this dinner.
import browser
import icons { Icon }

table Outcome | message: Str {
  copied      | "Copied a link to this very dinner."
  refused     | "This browser wouldn’t copy it, but this page’s address is the link."
}

// This is two cells of a grid: a line for the message, and the button.
pub view Sharing() {
  var outcome: Outcome? = none

  action share() {
    restart if running

    @outcome = none
    @outcome = if await Clipboard.write(window.location.href) { :copied } else { :refused }
    await sleep(5s)
    @outcome = none
  }

  // A toast floats over the page, so it would cover whichever buttons were scrolled under it.
  <p class="sharing" role="status">
    if @outcome is some(outcome) { <span class={outcome.name}>{outcome.message}</span> }
  </p>
  <button on.click={share()}><Icon name={icons.link}/>"Challenge a friend"</button>
}
