// The page's frame.
import ./picture/fish_art { Body, Name, Wall, placement }
import ./picture/layout { arrange, no_room }
import ./rules/dinner { Dinner }

view Page() {
  live dealt = Dinner { meal: :banquet, number: 1 }.deal()
  live poses = arrange(@dealt, :wide, no_room)

  <main>
    <h1>"Who Swallowed Whom"</h1>
    <svg viewBox="0 0 960 620" role="img" aria-label="A dinner">
      for fish in @dealt.outermost_first() { <Wall fish={fish} pose={@poses[fish]}/> }
      for fish, pose in @poses key fish {
        <g transform={placement(pose)}><Body fish={fish}/><Name fish={fish}/></g>
      }
    </svg>
  </main>
}
