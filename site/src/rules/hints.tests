import ./clues { consult }
import ./dinner { Dinner, Meal }
import ./examples { AnyFish, Rank, Victim, notes_on, six_fish }
import ./solver { solve }

fn drawn(size: Size, moves: [(Victim, AnyFish)]) -> Nesting {
  var drawing = Nesting(size)
  for (fish, host) in moves { drawing.move(fish, host) }
  drawing
}

fn some_nesting_has(places: [Placement], clues: [Clue]) -> Bool {
  six_fish.any(nesting => {
    places.all(it => nesting.hosts[it.fish] == it.host) and clues.all(it => it.is_true_of(nesting))
  })
}

fn without<T: Copy>(items: [T], at: Size) -> List<T> { items[..at].list() + items[at + 1..].list() }

// Goes through the five kinds of hint in order, trying every nesting. Returns which one applied.
fn expect_due_hint(drawing: Nesting, clues: [Clue]) -> Int {
  hint = hint_for(drawing, clues)
  placed = drawing.everyone().filter_map(fish => Placement { fish, host: try drawing.hosts[fish] })
  if not some_nesting_has(placed, clues) {
    some(Hint { gist: :wrong(places), reason }) = hint else panic("she has to object")
    cited = reason.map(note => clues[note])
    expect reason.is_sorted() and not some_nesting_has(places, cited)
    for at in 0..cited.size { expect some_nesting_has(places, without(cited, at)) }
    if placed.first_where(it => not some_nesting_has([it], clues)) is some(first) {
      expect places == [first]
      return 1
    }

    expect places == placed.filter(it => places.has(it))
    for at in 0..places.size { expect some_nesting_has(without(places, at), clues) }
    return 2
  }

  fitting = six_fish.filter(nesting => clues.all(clue => clue.is_true_of(nesting)))
  for fish in drawing.loose() {
    if Set.of(fitting.map(it => it.hosts[fish])).size == 1
        and fitting[0].hosts[fish] is some(host) {
      expect hint == Hint { gist: :belongs(Placement { fish, host }) }
      return 3
    }
  }

  if fitting.size > 1 {
    expect hint == next_question(6, clues).map(question => Hint { gist: :ask(question) })
    expect hint is not none
    return 4
  }

  expect hint is none
  5
}

test "she gives the hint that trying all 1,296 nestings would" (
  secret: Rank,
  pairs: List<(Victim, AnyFish)>,
  moves: List<(Victim, AnyFish)>,
) {
  _ = expect_due_hint(drawn(6, moves), notes_on(six_fish[secret], pairs))
}

// Takes her advice until she has none, and returns what it was.
fn follow(
  dinner: Nesting,
  edit drawing: Nesting,
  edit clues: List<Clue>,
  check: fn(Nesting, [Clue]),
) -> List<Gist> {
  var gists = List<Gist>()
  loop {
    check(drawing, clues)
    hint = hint_for(drawing, clues) else return gists
    match hint.gist {
      :wrong(places) => expect drawing.move(places[0].fish, none)
      :belongs(place) => expect drawing.move(place.fish, place.host)
      :ask(question) => clues.push(consult(dinner, question))
    }

    gists.push(hint.gist)
  }
}

test "from a wrong drawing, each hint is the one that's due, and they end at the right drawing" {
  set_time_limit(2m)
  var kinds = Set<Int>()
  for start in 0..100 {
    dinner = six_fish[start * 13]
    var drawing = copy six_fish[start * 577 % 1296], clues = notes_on(dinner, [(1, 2), (3, 4)])
    _ = follow(dinner, edit drawing, edit clues, (now, notes) => {
      _ = kinds.add(expect_due_hint(now, notes))
    })

    expect drawing == dinner
  }

  expect kinds.size == 5
}

test "at every size, her hints lead from another dinner's drawing to the right one" {
  set_time_limit(2m)
  (meal, number) = (each(Meal.all), each(1..=2))
  dinner = Dinner { meal, number }.deal()
  var drawing = Dinner { meal, number: 100 }.deal(), clues = List<Clue>()
  _ = follow(dinner, edit drawing, edit clues, (_, _) => {})
  expect drawing == dinner
}

test "from the start, she has the player ask just what the solver does" {
  set_time_limit(2m)
  (meal, asked, hints) = each((Meal.lunch, 8, 14), (:banquet, 19, 31))
  dinner = Dinner { meal, number: 1 }.deal()
  var drawing = Nesting(dinner.size()), clues = List<Clue>()
  gists = follow(dinner, edit drawing, edit clues, (_, _) => {})
  expect drawing == dinner and clues == solve(dinner) and clues.size == asked
  expect gists.size == hints
}
