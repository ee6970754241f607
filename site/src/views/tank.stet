// The water, and the fish in it.
import ../picture/anatomy { build_of }
import ../picture/fish_art { Body, Name, Wall, placement }
import ../picture/layout { Pose }
import ../picture/species { name_of }
import ../rules/nesting { Fish }
import ../state/game
import ../state/spotlight
import ../state/stage
import ./wording { whereabouts }

pub view Water() {
  <svg
    id="tank"
    viewBox="0 0 {stage.tank.width} {stage.tank.height}"
    role="group"
    aria-label="The fish"
  >
    for fish in stage.nesting.outermost_first() {
      <Wall fish={fish} pose={stage.poses[fish]} is_lit={spotlight.clue?.answer == fish}/>
    }

    for fish, pose in stage.poses key fish { <Swimmer fish={fish} pose={pose}/> }
  </svg>
}

view Swimmer(fish: Fish, pose: Pose) {
  live build = build_of(fish)
  live question = spotlight.clue?.question

  <g
    id="fish-{fish}"
    class="swimmer"
    class.named={@question?.first == fish or @question?.second == fish}
    class.answer={spotlight.clue?.answer == fish}
    transform={placement(pose)}
    role="button"
    tabindex="0"
    aria-label={name_of(fish)}
    aria-description={whereabouts(stage.nesting, fish)}
    aria-pressed={game.picked.has(fish)}
    on.click={game.pick(fish)}
    on.keydown.enter={game.pick(fish)}
    on.keydown.space.prevent={game.pick(fish)}
  >
    <rect
      class="ring"
      x={3.0 - @build.width / 2.0}
      y={1.0 - @build.above}
      width={@build.width - 6.0}
      height={@build.above + @build.below - 2.0}
      rx="22"
    />
    <Body fish={fish}/>
    <Name fish={fish}/>
  </g>
}
