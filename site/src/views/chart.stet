// A chart of how the player and the solver each narrowed the nestings down.
import ./wording { short_count }

const left = 14.0
const right = 322.0
const top = 22.0
const bottom = 122.0

// Each list has the number of nestings that fit before any question, after one, and so on.
pub view Chart(yours: List<Int>, solvers: List<Int>) {
  <figure>
    <svg
      viewBox="0 0 336 142"
      role="img"
      aria-label="Nestings that fit after each question, for you and for the solver"
    >
      <path class="axis" d="M{left} {top}V{bottom}H{right}"/>
      <text x={left - 4.0} y={top - 9.0}>"{short_count(yours[0])} nestings"</text>
      <text x={left - 12.0} y={bottom + 4.0}>"1"</text>
      <Line counts={solvers} others={yours} who="solver"/>
      <Line counts={yours} others={solvers} who="you"/>
    </svg>
    <figcaption><span class="you">"You"</span><span class="solver">"Solver"</span></figcaption>
  </figure>
}

// Its total leans away from the other line's, which may be only one question off.
view Line(counts: List<Int>, others: List<Int>, who: Literal) {
  live turns = max(counts.size, others.size) - 1
  live points = List.filled_by(counts.size, turn => plot(counts, turn, @turns))

  <g class={who}>
    <polyline points={@points.map(((x, y)) => "{x.to_fixed(1)},{y.to_fixed(1)}").join(" ")}/>
    for turn, (x, y) in @points key turn { <circle cx={x} cy={y} r="2.6"/> }
    if @points.last() is some((x, _)) {
      <text
        class="total"
        class.fewer={counts.size < others.size}
        class.more={counts.size > others.size}
        x={x}
        y={bottom + 16.0}
      >
        {counts.size - 1}
      </text>
    }
  </g>
}

// The scale is logarithmic, so questions that divide the count alike make equal drops.
fn plot(counts: [Int], turn: Int, turns: Int) -> (F64, F64) {
  share = F64(counts[turn]).ln() / F64(counts[0]).ln()
  (left + (right - left) * F64(turn) / F64(turns), bottom - (bottom - top) * share)
}
