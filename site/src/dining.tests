import test_tabs { css, wait }

import ./playing {
  ask, best, cough, draw_lunch, figures, hosts, notes, open_dinner, open_lunch, pick, picked, put,
  start_coughing,
}

with test_tabs

test "a first visit, or a broken link, gets a lunch with an address of its own" {
  tab = open_dinner(each(none, "tea-7"))
  expect tab.address().starts_with("/?dinner=lunch-") and tab.count(css(".swimmer")) == 7
}

test "each meal has as many victims as its button says" {
  tab = open_lunch()
  for (meal, victims, nestings) in [
    ("snack", 4, "125"), ("supper", 9, "100.0 million"), ("banquet", 12, "1.8 trillion"),
  ] {
    tab.click(css("#meal-{meal}"))
    expect tab.texts(css(".meals [aria-pressed=true] small")) == ["{victims} fish"]
    expect hosts(tab) == "-".repeat(victims) and figures(tab)[2] == nestings
  }
}

test "a dinner is waiting after another meal, and on the next visit" {
  tab = open_lunch()
  ask(tab, "Dragonfish", "Fangtooth")
  put(tab, "Fangtooth", "Eelpout")
  pick(tab, "Fangtooth")
  tab.click(css("#meal-snack"))
  expect notes(tab).is_empty() and picked(tab).is_empty() and tab.is_disabled("Undo")
  tab.click(css("#meal-lunch"))
  expect notes(tab) == ["D & F meet in E"] and hosts(tab) == "-----E"
  tab.visit("/")
  expect tab.address() == "/?dinner=lunch-1" and hosts(tab) == "-----E"
}

test "a dinner that's come back to by its link is waiting after another meal too" {
  tab = open_lunch()
  ask(tab, "Dragonfish", "Fangtooth")
  tab.visit("/?dinner=lunch-2")
  start_coughing(tab, accept: "Give up")
  tab.visit("/?dinner=lunch-1")
  tab.click(css("#meal-snack"))
  tab.click(css("#meal-lunch"))
  expect notes(tab) == ["D & F meet in E"]
}

test "a new dinner is confirmed if there are notes to leave, and Back returns to them" {
  tab = open_lunch()
  ask(tab, "Dragonfish", "Fangtooth")
  tab.click("New dinner")
  tab.click("Keep going")
  expect tab.address() == "/?dinner=lunch-1"
  tab.click("New dinner")
  tab.click("Start")
  expect tab.address() != "/?dinner=lunch-1" and notes(tab).is_empty()
  tab.back()
  expect notes(tab) == ["D & F meet in E"]
}

test "changing meal in the middle of the coughing stops it" {
  tab = open_lunch()
  start_coughing(tab, accept: "Give up")
  wait(4s)
  tab.click(css("#meal-snack"))
  wait(4s)
  expect hosts(tab) == "----" and tab.is_visible(cough) and tab.count(css(".verdict")) == 0
}

test "stars aren't lost by leaving in the middle of the coughing" {
  tab = open_lunch()
  draw_lunch(tab)
  start_coughing(tab, accept: "Gamble")
  wait(3s)
  expect best(tab, "lunch") == "0 of 3 stars"
  tab.click(css("#meal-snack"))
  expect best(tab, "lunch") == "2 of 3 stars" and best(tab, "snack") == "0 of 3 stars"
}

test "stars aren't lost by closing the tab in the middle of the coughing" {
  tab = open_lunch()
  draw_lunch(tab)
  start_coughing(tab, accept: "Gamble")
  wait(3s)
  tab.close()
  expect best(open_dinner("snack-1"), "lunch") == "2 of 3 stars"
}

test "a second tab on the dinner doesn't give the stars away before the coughing is over" {
  (tab, other) = (open_lunch(), open_lunch())
  draw_lunch(tab)
  start_coughing(tab, accept: "Gamble")
  wait(3s)
  expect best(tab, "lunch") == "0 of 3 stars" and best(other, "lunch") == "2 of 3 stars"
  wait(10s)
  expect best(tab, "lunch") == "2 of 3 stars"
}

test "going Back from the question about giving up ends neither dinner" {
  tab = open_lunch()
  tab.click(css("#meal-snack"))
  tab.click(cough)
  expect tab.is_visible("Give up")
  tab.back()
  expect not tab.is_visible("Give up") and tab.is_visible(cough) and hosts(tab) == "------"
  tab.forward()
  expect tab.is_visible(cough) and hosts(tab) == "----"
}

test "stars are kept once the coughing is over, and a friend gets the same dinner unspoiled" {
  tab = open_lunch()
  draw_lunch(tab)
  start_coughing(tab, accept: "Gamble")
  expect best(tab, "lunch") == "0 of 3 stars"
  tab.click("Skip")
  tab.click("Challenge a friend")
  expect (tab.copied() else "").ends_with("/?dinner=lunch-1")
  tab.click("Another lunch")
  expect best(tab, "lunch") == "2 of 3 stars" and best(tab, "snack") == "0 of 3 stars"
  expect tab.is_visible(cough)

  friend = open_dinner("lunch-1", browser: "friend")
  ask(friend, "Dragonfish", "Fangtooth")
  expect notes(friend) == ["D & F meet in E"] and hosts(friend) == "------"
}
