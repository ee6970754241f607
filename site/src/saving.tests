import test_tabs { BrowserTab, css }

import ./playing {
  accept_hint, ask, best, cough, diary_key, draw_lunch, figures, finish, hints_taken, hosts, notes,
  open_dinner, open_lunch, prospect, put, settling_questions, speech, start_coughing, take_hint,
  true_lunch, type_keys, verdict,
}

with test_tabs

test "a reload keeps the notes and the drawing, and doesn't give a second try" {
  tab = open_lunch()
  ask(tab, "Dragonfish", "Fangtooth")
  put(tab, "Fangtooth", "Eelpout")
  tab.reload()
  expect notes(tab) == ["D & F meet in E"] and hosts(tab) == "-----E"
  expect figures(tab) == ["1", "8", "787"]

  start_coughing(tab, accept: "Give up")
  tab.reload()
  expect tab.is_visible("Not this time") and not tab.is_visible(cough)
}

test "two tabs on one dinner share its notes, and Undo can't erase the other's work" {
  (one, other) = (open_lunch(), open_lunch())
  ask(one, "Dragonfish", "Fangtooth")
  put(one, "Fangtooth", "Eelpout")
  ask(other, "Anglerfish", "Eelpout")
  put(other, "Eelpout", "Anglerfish")
  for tab in [one, other] {
    expect notes(tab) == ["D & F meet in E", "A holds E"] and hosts(tab) == "----AE"
  }

  expect one.is_disabled("Undo") and other.is_enabled("Undo")
}

// Gives a tab at the lunch the diary that was written elsewhere, unheard, as if it had been asleep.
fn sleep_through(tab: BrowserTab, play: fn(BrowserTab)) {
  awake = open_dinner("lunch-1", browser: "awake")
  play(awake)
  tab.store(:local, diary_key, awake.stored(:local, diary_key), is_heard: false)
}

test "a tab that slept through the end of a round doesn't give a second try" {
  tab = open_lunch()
  sleep_through(tab, awake => start_coughing(awake, accept: "Give up"))
  put(tab, "Fangtooth", "Eelpout")
  expect tab.is_visible("Not this time") and not tab.is_visible(cough)
  tab.reload()
  expect tab.is_visible("Not this time") and not tab.is_visible(cough)
}

test "a tab that slept through some questions doesn't wipe them off the score" {
  tab = open_lunch()
  sleep_through(tab, awake => {
    ask(awake, "Dragonfish", "Fangtooth")
    ask(awake, "Anglerfish", "Eelpout")
  })

  ask(tab, "Eelpout", "Anglerfish")
  expect notes(tab) == ["D & F meet in E", "A holds E"] and figures(tab) == ["2", "8", "103"]
}

test "a tab that slept through some moves doesn't wipe out the drawing" {
  // The last move would put the Anglerfish inside a fish that it has come to hold.
  (keys, drawn) = each(("d f q", "SESBAE"), ("f c p", "SESBAC"), ("a d p", "SESBAE"))
  tab = open_lunch()
  sleep_through(tab, draw_lunch)
  type_keys(tab, keys)
  expect hosts(tab) == drawn
  tab.reload()
  expect hosts(tab) == drawn
}

test "a tab that slept through some moves is judged by the drawing that it showed" {
  tab = open_lunch()
  draw_lunch(tab)
  sleep_through(tab, awake => type_keys(awake, "f c p"))
  finish(tab, accept: "Gamble")
  expect tab.is_visible("You had every fish in the right belly.")
}

test "two tabs share their hints, and one's hint doesn't take the other's away" {
  (one, other) = (open_lunch(), open_lunch())
  type_keys(one, "b s p")
  one.click("Hint")
  hint = take_hint(other)
  expect not one.is_visible(accept_hint) and one.is_enabled("Undo")
  expect take_hint(one) == hint and speech(other)[0] == hint
  for tab in [one, other] { expect hints_taken(tab) == "You’ve taken 1 hint." }

  // The hint would be out of date after a question.
  type_keys(other, "a c q")
  expect speech(one)[0] != hint
}

test "the warning about a hint goes if another tab ends the round" {
  (tab, other) = (open_lunch(), open_lunch())
  tab.click("Hint")
  expect tab.is_visible(accept_hint)
  start_coughing(other, accept: "Give up")
  expect not tab.is_visible(accept_hint) and tab.is_visible("Not this time")
}

test "a tab that slept through a hint doesn't get three stars" {
  tab = open_lunch()
  type_keys(tab, settling_questions)
  draw_lunch(tab)
  sleep_through(tab, awake => _ = take_hint(awake))
  finish(tab)
  expect verdict(tab)[0] == "Dinner unpacked" and best(tab, "lunch") == "2 of 3 stars"
}

test "a tab that slept through a hint says what a cough is worth as soon as it's shown again" {
  solving = "{settling_questions}  {true_lunch}"
  tab = open_lunch()
  type_keys(tab, solving)
  expect prospect(tab) == "Coughing now earns 3 stars."
  tab.hide()
  sleep_through(tab, awake => {
    _ = take_hint(awake)
    type_keys(awake, solving)
  })

  tab.show()
  expect prospect(tab) == "Coughing now earns 2 stars."
}

test "a tab that slept through some play catches up before it gives a hint" {
  tab = open_lunch()
  sleep_through(tab, awake => type_keys(awake, "d f q  f d p"))
  expect take_hint(tab) == "The Fangtooth can’t be directly inside the Dragonfish. See note 1."
  expect hints_taken(tab) == "You’ve taken 1 hint."
}

test "games that were saved before there were hints open as they were" {
  diary = `{"sittings":[{"dinner":{"meal":"lunch","number":1},"questions":[{"first":4,"second":2},`
    + `{"first":2,"second":6},{"first":5,"second":1},{"first":1,"second":3}],`
    + `"hosts":[null,0,5,0,2,1,5],"is_over":true},`
    + `{"dinner":{"meal":"supper","number":1},"questions":[{"first":1,"second":2}],`
    + `"hosts":[null,null,null,0,null,null,null,null,null,null],"is_over":false}],`
    + `"bests":[{"meal":"lunch","stars":3}]}`
  tab = open_dinner("supper-1", saved: diary)
  expect figures(tab)[0] == "1" and hosts(tab) == "--S------"
  expect hints_taken(tab) == "" and tab.is_visible("Hint")
  tab.visit("/?dinner=lunch-1")
  expect verdict(tab) == [
    "You beat the solver!",
    "You asked 4 questions, and the solver asked 8. You left nothing to chance.",
    "3 of 3 stars",
  ]
  expect best(tab, "lunch") == "3 of 3 stars" and not tab.is_visible("Hint")

  // One that was half played is waiting.
  tab.visit("/?dinner=supper-2")
  tab.click(css("#meal-supper"))
  expect tab.address() == "/?dinner=supper-1"
}

test "games that were saved with hints, and with a dinner left, open as they were" {
  diary = `{"sittings":[{"dinner":{"meal":"lunch","number":2},"questions":[],"paid_hints":[],`
    + `"hosts":[null,0,null,null,null,null,null],"is_over":false,"is_left":false},`
    + `{"dinner":{"meal":"lunch","number":1},"questions":[{"first":4,"second":2}],`
    + `"paid_hints":[{"ask":{"first":1,"second":3}}],`
    + `"hosts":[null,0,null,null,null,null,null],"is_over":false,"is_left":true}],`
    + `"bests":[{"meal":"snack","stars":2}]}`
  tab = open_dinner("snack-1", saved: diary)
  expect best(tab, "snack") == "2 of 3 stars"
  tab.click(css("#meal-lunch"))
  expect tab.address() == "/?dinner=lunch-2" and hosts(tab) == "S-----"
  tab.visit("/?dinner=lunch-1")
  expect notes(tab) == ["B holds D"] and hints_taken(tab) == "You’ve taken 1 hint."
  expect prospect(tab) == "Coughing now earns no stars. 2 stars allow 10 more questions or hints."
}

test "a saved question that makes no sense is passed over, and doesn't interrupt the game" {
  tab = open_lunch()
  ask(tab, "Dragonfish", "Fangtooth")
  saved = tab.stored(:local, diary_key) else ""
  expect saved.contains(`"second":6`)
  tab.store(:local, diary_key, saved.replace(`"second":6`, `"second":60`))
  put(tab, "Fangtooth", "Eelpout")
  expect notes(tab).is_empty() and hosts(tab) == "-----E" and tab.is_enabled("Undo")
}

test "the game goes on when storage is full" {
  tab = open_lunch()
  ask(tab, "Dragonfish", "Fangtooth")
  tab.set_storage_full(true)
  ask(tab, "Anglerfish", "Eelpout")
  put(tab, "Eelpout", "Anglerfish")
  expect figures(tab)[0] == "2" and hosts(tab) == "----A-"
}

test "a tab that's hidden and shown again loses nothing, even when storage is full" {
  tab = open_lunch()
  type_keys(tab, "d f q")
  tab.set_storage_full(each(false, true))
  type_keys(tab, "a e q  d a p")
  hint = take_hint(tab)
  tab.hide()
  tab.show()
  expect figures(tab)[0] == "2" and hosts(tab) == "---A--" and tab.is_enabled("Undo")
  expect speech(tab).join(" ") == hint
  expect prospect(tab).ends_with("2 stars allow 9 more questions or hints.")
}

test "a hint loses nothing when storage is full" {
  tab = open_lunch()
  type_keys(tab, "d f q")
  tab.set_storage_full(true)
  type_keys(tab, "a e q  c s p  d a p")
  for _ in 0..2 {
    expect take_hint(tab).ends_with("See notes 1 and 2.")
    expect hosts(tab) == "--SA--" and hints_taken(tab) == "You’ve taken 1 hint."
  }
}

test "storage that can't be read is passed over" {
  tab = open_dinner(none, saved: "[fish")
  expect figures(tab)[0] == "0"
}
