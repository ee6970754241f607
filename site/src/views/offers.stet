// The buttons for whatever can be done next.
import icons { Icon }

import ../picture/species { name_of }
import ../rules/hints { Gist }
import ../rules/nesting { Fish }
import ../state/conversation
import ../state/finale
import ../state/game
import ../state/hinting
import ../state/moving
import ../state/stage

pub view Offers() {
  <div class="offers" tabindex="-1">
    if finale.show is not none {
      <button class="skip" autofocus on.click={finale.reset()}>"Skip"</button>
    } else if game.round.is_over {
      <ExhibitButtons/>
    } else {
      <PlayButtons/>
    }
  </div>
}

view ExhibitButtons() {
  // This isn't where Skip was, so a double click on that doesn't start the show over.
  <button
    class="ghost icon"
    aria-label="Watch again"
    data-tip="Watch again"
    on.click={finale.play()}
  >
    <Icon name={icons.rotate_ccw}/>
  </button>
  <div class="segmented" role="group" aria-label="What the tank shows">
    for exhibit in finale.Exhibit.all {
      <button aria-pressed={finale.exhibit == exhibit} on.click={finale.choose(exhibit)}>
        {exhibit.title}
      </button>
    }
  </div>
}

view PlayButtons() {
  <div class="moves">
    match conversation.picked {
      [only] => <MoveButton fish={only} host={none}/>
      [first, second] => {
        <MoveButton fish={first} host={second}/>
        <MoveButton fish={second} host={first}/>
      }
      else => if conversation.hint is some(hint) { <FollowButton gist={hint.gist}/> }
    }
  </div>
  <div class="requests">
    if conversation.hint is none {
      <button
        class="primary ask"
        disabled={conversation.question is none}
        on.click={conversation.ask_about_picked()}
      >
        "Ask"
      </button>
    }

    if stage.tank == :wide { <HintButton/> }
  </div>
}

view FollowButton(gist: Gist) {
  match gist {
    :wrong(places) => <MoveButton fish={places[0].fish} host={none}/>
    :belongs(place) => <MoveButton fish={place.fish} host={place.host}/>
    :ask(question) => <button on.click={conversation.ask_about(question)}>
      "Ask about these two"
    </button>
  }
}

view MoveButton(fish: Fish, host: Fish?) {
  if moving.is_new_place(fish, host) {
    <button on.click={moving.move(fish, host)}>
      if host is some(outer) {
        "Put {name_of(fish)} in {name_of(outer)}"
      } else {
        "Take {name_of(fish)} out"
      }
    </button>
  }
}

// A phone has no room for this beside Ask, but the top corners of its tall tank are clear of fish.
pub view HintButton() {
  <button class="ghost hint-button" on.click={hinting.request()}>
    <Icon name={icons.lightbulb}/>"Hint"
  </button>
}

pub view UndoButtons() {
  <div class="undo">
    <button
      class="ghost icon"
      aria-label="Undo"
      data-tip="Undo"
      disabled={not moving.can_undo}
      on.click={moving.undo_move()}
    >
      <Icon name={icons.undo_2}/>
    </button>
    <button
      class="ghost icon"
      aria-label="Redo"
      data-tip="Redo"
      disabled={not moving.can_redo}
      on.click={moving.redo_move()}
    >
      <Icon name={icons.redo_2}/>
    </button>
  </div>
}
