// The water, and the fish in it.
import ../picture/anatomy { build_of }
import ../picture/fish_art { Body, Name, Wall, placement }
import ../picture/layout { Pose }
import ../picture/species { name_of }
import ../rules/nesting { Fish, swallower }
import ../state/carrying
import ../state/conversation
import ../state/finale
import ../state/game
import ../state/spotlight
import ../state/stage
import ./effects { Badge, Splutter }
import ./wording { whereabouts }

// While a fish is being dragged, the belly that it would land in is lit, in place of any answer.
live lit: Fish? = match carrying.load {
  some(_) => if carrying.would_move { carrying.under } else { none }
  none => spotlight.clue?.answer
}

pub view Water() {
  <svg
    id="tank"
    viewBox="0 0 {stage.tank.width} {stage.tank.height}"
    role="group"
    aria-label="The fish"
    on.mount={carrying.watch_for_second_finger()}
    on.touchmove={if carrying.drag.is_pressed { event.prevent_default() }}
  >
    for fish in stage.nesting.outermost_first() {
      <Wall fish={fish} pose={stage.poses[fish]} is_lit={@lit == fish}/>
    }

    if not game.round.is_over and stage.nesting.belly(swallower).is_empty() { <DragCaption/> }
    for fish, pose in stage.poses key fish { <Swimmer fish={fish} pose={pose}/> }
    if finale.show?.beat is some(:spitting(cough)) {
      <Splutter cough={cough} host={stage.poses[cough.host]}/>
    }

    if carrying.load is some(load) { <Carried load={load}/> }
  </svg>
}

view Swimmer(fish: Fish, pose: Pose) {
  live build = build_of(fish)
  live is_judged = game.round.is_over
    and fish != swallower
    and (finale.show is none or stage.nesting.hosts[fish] is none)
  live question = spotlight.clue?.question

  <g
    id="fish-{fish}"
    class="swimmer"
    class.named={@question?.first == fish or @question?.second == fish}
    class.hinted={spotlight.hinted.has(fish)}
    class.answer={@lit == fish}
    class.lifted={carrying.load is some(load) and stage.nesting.holds(load.fish, fish)}
    transform={placement(pose)}
    role={if game.round.is_over { "img" } else { "button" }}
    tabindex={if not game.round.is_over { "0" }}
    aria-label={name_of(fish)}
    aria-description={whereabouts(stage.nesting, fish)}
    aria-pressed={if not game.round.is_over { conversation.picked.has(fish) }}
    on.pointerdown={carrying.press(fish, event)}
    on.click={carrying.click(fish)}
    on.keydown.enter={if not event.repeat { conversation.pick(fish) }}
    on.keydown.space.prevent={if not event.repeat { conversation.pick(fish) }}
  >
    <rect
      class="ring"
      x={3.0 - @build.width / 2.0}
      y={1.0 - @build.above}
      width={@build.width - 6.0}
      height={@build.above + @build.below - 2.0}
      rx="22"
    />
    <Body fish={fish}/>
    <Name fish={fish} scale={pose.scale}/>
    if @is_judged {
      <Badge fish={fish} is_right={not finale.misplaced.has(fish)}/>
    }
  </g>
}

view DragCaption() {
  live pose = stage.poses[swallower]

  <text
    class="drag-caption"
    transform={placement(@pose)}
    y={(@pose.belly.shoulder + @pose.belly.depth) / 2.0}
  >
    "Drag fish in here,"<tspan x="0" dy="24">"or into each other"</tspan>
  </text>
}

view Carried(load: carrying.Load) {
  at = load.at else return

  <g
    class="carried"
    transform={placement(Pose { ..stage.targets[load.fish], at })}
    aria-hidden="true"
  >
    <Body fish={load.fish}/>
    if carrying.would_move {
      <text y="-38">
        if carrying.under is some(host) { "into the {name_of(host)}" } else { "into open water" }
      </text>
    }
  </g>
}
