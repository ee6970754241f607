// What's drawn over the fish at the end of a round.
import ../picture/anatomy { build_of }
import ../picture/layout { Pose }
import ../picture/motion { mouth_of }
import ../rules/coughing { Cough }
import ../rules/nesting { Fish }

const noises = ["Ptoo!", "Hurk!", "Blorp!", "Ahem!", "Gack!"]

// A noise and a spray of bubbles, from the mouth of the fish that has coughed.
pub view Splutter(cough: Cough, host: Pose) {
  live mouth = mouth_of(cough.host, host)

  <g transform="translate({@mouth.x} {@mouth.y})" aria-hidden="true" pointer-events="none">
    for index in 0..9 {
      <g transform="rotate({index * 17 - 75})">
        <circle class="bubble" cx={40 + index * 37 % 55} r={3 + index % 4}/>
      </g>
    }
    <text class="noise" y="-42">{noises[cough.fish % noises.size]}</text>
  </g>
}

// Says whether a fish was drawn in the right belly.
pub view Badge(fish: Fish, is_right: Bool) {
  <g transform="translate({14.0 - build_of(fish).width / 2.0} -20)">
    <g class="verdict" class.right={is_right} class.wrong={not is_right}>
      <circle r="11"/>
      <path d={if is_right { "M-5 0l4 4l6-8" } else { "M-4-4l8 8m0-8l-8 8" }}/>
    </g>
  </g>
}
