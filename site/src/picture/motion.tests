import ../rules/nesting { nested }
import ./layout { arrange, no_room }

test "a fish goes up to its host's mouth with all that it holds, and its neighbors stay put" {
  sea = nested([0, 1, 0])
  poses = arrange(sea, :wide, no_room)
  heaved = heave(sea, poses, Cough { fish: 1, host: swallower })
  mouth = mouth_of(swallower, poses[swallower])
  expect heaved[1].at == mouth and heaved[2].at == mouth and heaved[1].scale < 0.1
  expect heaved[3] == poses[3]
}

test "a glide starts and ends exactly on its two arrangements" {
  (from, to) = (arrange(Nesting(4), :wide, no_room), arrange(nested([0, 1, 0]), :wide, no_room))
  expect between(from, to, 0.0) == from and between(from, to, 1.0) == to
}
