// Which nesting the tank shows, and where its fish are at this moment.
import ../picture/layout { Tank, arrange, no_room }
import ../picture/motion { between, heave }
import ../picture/packing { Extent }
import ../rules/nesting { Nesting }
import ./finale
import ./game

const glide_ms = 500.0
const spare_room = Extent { width: 250.0, height: 170.0 }

// style.css gives the tank a tall box up to this same width.
const phone_width = 600

pub var tank = tank_for_window()

pub live nesting = finale.show?.sea else exhibited()

// Where the fish are heading.
pub live targets = if finale.show?.beat is some(:heaving(cough)) {
  heave(@nesting, @at_rest, cough)
} else {
  @at_rest
}

live at_rest = arrange(@nesting, @tank, if game.round.is_over { no_room } else { spare_room })

var gliding = @targets

// A dinner with a different number of fish has nowhere to glide from.
pub live poses = if @gliding.size == @targets.size { @gliding } else { @targets }

fn exhibited() -> Nesting {
  truth = game.round.truth() else return game.round.drawing
  match finale.exhibit {
    :freed => Nesting(game.size)
    :truth => truth
    :drawing => game.round.drawing
  }
}

fn tank_for_window() -> Tank {
  if Window.size().0 <= phone_width { :tall } else { :wide }
}

task follow_window {
  loop {
    await Window.wait_for(["resize"])
    @tank = tank_for_window()
  }
}

task glide {
  restart on @targets

  from = @poses
  if from != @targets and not Window.matches_media("(prefers-reduced-motion: reduce)") {
    start = await Window.next_frame()
    loop {
      progress = (await Window.next_frame() - start) / glide_ms
      if progress >= 1.0 { break }
      @gliding = between(from, @targets, progress)
    }
  }

  @gliding = @targets
}
