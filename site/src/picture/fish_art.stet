// Draws a fish, and the belly that hangs under it.
import ../rules/nesting { Fish, swallower }
import ./anatomy { build_of }
import ./layout { Pose }
import ./plates { plate_of }
import ./species { initial_of, name_of, species_of }

pub fn placement(pose: Pose) -> Text {
  "translate({pose.at.x.to_fixed(1)} {pose.at.y.to_fixed(1)}) scale({pose.scale.to_fixed(3)})"
}

pub view Body(fish: Fish, is_still: Bool = false) {
  live species = species_of(fish)
  live plate = plate_of(@species)
  live eye = @plate.eye

  <g class="art" class.black={fish == swallower} color={@species.color}>
    <g class.bob={not is_still} style.animation-delay="{-700 * Int(fish)}ms">
      <path class="fins" d={@plate.fins}/>
      <path class="feelers" d={@plate.feelers}/>
      <path class="gape" d={@plate.gape}/>
      <path class="teeth" d={@plate.teeth}/>
      <path class="body" d={@plate.body}/>
      <path class="lines" d={@plate.lines}/>
      <path class="lights" d={@plate.lights}/>
      <path class="halo" d={@plate.lamp}/>
      <path class="lamp" d={@plate.lamp}/>
      <path class="glass" d={@plate.glass}/>
      <circle class="eye" cx={@eye.x} cy={@eye.y} r={@eye.radius}/>
      <circle class="pupil" cx={@eye.x + 0.25 * @eye.radius} cy={@eye.y} r={0.55 * @eye.radius}/>
    </g>
  </g>
}

// A name shrinks less than its fish does, so that it can still be read deep in a banquet.
pub view Name(fish: Fish, scale: F64) {
  <text
    class="name"
    font-size={(15.0 / scale).clamp(16.0, 20.0).to_fixed(1)}
    y={build_of(fish).below - 8.0}
  >
    <tspan fill={species_of(fish).color}>{initial_of(fish)}</tspan>
    {name_of(fish)[1..]}
  </text>
}

pub view Wall(fish: Fish, pose: Pose, is_lit: Bool = false) {
  if pose.belly.width > 1.0 {
    <path
      data-fish={fish}
      class="wall"
      class.lit={is_lit}
      color={species_of(fish).color}
      transform={placement(pose)}
      d={pose.belly.outline(fish)}
    />
  }
}
