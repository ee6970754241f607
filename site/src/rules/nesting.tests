// Builds a nesting from the hosts of fish 1, 2, 3 and so on.
pub fn nested(hosts: [Fish]) -> Nesting {
  var nesting = Nesting(hosts.size + 1)
  for index, host in hosts { expect nesting.move(index + 1, host) }
  nesting
}

// The slow way to list every way of finishing a drawing is to try each host for each loose fish.
pub fn every_finishing(drawing: Nesting) -> List<Nesting> {
  var found: List<Nesting> = [drawing]
  for fish in drawing.loose() {
    var longer = List<Nesting>()
    for partial in found {
      for host in 0..drawing.size() {
        var next = partial
        if next.move(fish, host) { longer.push(next) }
      }
    }

    found = longer
  }

  found
}

// The swallower holds 3 and 5. Fish 3 holds 1 and 4, and fish 4 holds 2.
fn example() -> Nesting { nested([3, 4, 0, 3, 0]) }

test "the answer is the innermost fish that is or contains both" {
  expect example().innermost(1, 2) == 3
  expect example().innermost(2, 5) == swallower
  expect example().innermost(2, 3) == 3 and example().innermost(3, 2) == 3
  expect example().innermost(4, 4) == 4
  expect example().innermost(swallower, 2) == swallower
}

test "fish in separate pieces of a drawing have no answer" {
  var drawing = example()
  drawing.move(4, none)
  expect drawing.innermost(1, 2) is none and drawing.innermost(2, 4) == 4
  expect drawing.loose() == [4] and not drawing.is_complete()
}

test "a fish takes its dinner along when it moves" {
  var drawing = example()
  drawing.move(3, 5)
  expect drawing.belly(swallower) == [5] and drawing.belly(3) == [1, 4]
  expect drawing.depths == [0, 3, 4, 2, 3, 1]
}

test "a fish can't go inside itself or its own dinner, and the swallower can't go anywhere" {
  var drawing = example()
  expect not drawing.move(3, 3) and not drawing.move(3, 2) and not drawing.move(swallower, 5)
  expect not drawing.move(6, 0) and not drawing.move(1, 6)
  expect drawing == example()
}

test "the order in which neighbors arrive makes no difference" {
  var drawing = example()
  drawing.move(1, none)
  drawing.move(1, 3)
  expect drawing == example()
}
