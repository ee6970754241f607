import ./nesting { nested }

test "every snack with two or more eaters is dealt about equally often" {
  var counts = Map<List<Fish?>, Int>()
  for number in 1..=6400 {
    counts.get_or_insert(Dinner { meal: :snack, number }.deal().hosts, 0) += 1
  }

  // Of the 125 nestings, one has no victim that has eaten, and 4 * 7 have just one.
  expect counts.size == 96
  expect counts.all((_, count) => 40 <= count <= 95)
}

test "saved games and shared links rely on a number always dealing the same dinner" {
  expect Dinner { meal: :snack, number: 1 }.deal() == nested([2, 3, 0, 1])
  expect Dinner { meal: :banquet, number: 1 }.deal()
    == nested([9, 12, 0, 3, 0, 7, 3, 6, 4, 2, 3, 9])
}

test "a dinner's code reads back as that dinner" (dinner: Dinner) {
  expect Dinner.from_code(dinner.code()) == dinner
}

expect Dinner.from_code(each("", "lunch", "lunch-", "lunch-0", "lunch-1000000", "tea-1")) is none
