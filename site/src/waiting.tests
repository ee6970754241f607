// Where a meal's button leads.
import test_tabs { BrowserTab, css, open_tab }

import ./playing { cough, figures, give_up, hosts, notes, open_lunch, put, type_keys }

with test_tabs

const three_notes: List<Text> = ["B holds D", "B & F meet in E", "A holds E"]

fn begin_lunch() -> BrowserTab {
  tab = open_lunch()
  type_keys(tab, "d b q  b f q  e a q")
  tab
}

fn press_meals(tab: BrowserTab, meals: Str) {
  for meal in meals.words() { tab.click(css("#meal-{meal}")) }
}

test "a look back at old results doesn't lose a half-played lunch" {
  tab = open_lunch()
  give_up(tab)
  tab.click("Another lunch")
  type_keys(tab, "d b q  b f q  e a q")
  (mine, my_notes) = (tab.address(), notes(tab))
  expect my_notes.size == 3
  tab.back()
  press_meals(tab, "snack lunch")
  expect tab.address() == mine and notes(tab) == my_notes

  tab.visit("/?dinner=lunch-1")
  press_meals(tab, "lunch")
  expect tab.address() == mine and notes(tab) == my_notes
}

test "nor does a look at a friend's lunch, though the next visit opens that" {
  tab = begin_lunch()
  open_tab("/?dinner=lunch-2").close()
  tab.visit("/")
  expect tab.address() == "/?dinner=lunch-2"
  for _ in 0..2 {
    press_meals(tab, "lunch")
    expect tab.address() == "/?dinner=lunch-1" and notes(tab) == three_notes
  }

  // The second press added nothing to the history.
  tab.back()
  expect tab.address() == "/?dinner=lunch-2"
}

test "of several lunches that are waiting, the latest comes first, and a new one after them all" {
  tab = begin_lunch()
  tab.visit("/?dinner=lunch-2")
  put(tab, "Anglerfish", "Swallower")
  press_meals(tab, "snack lunch")
  expect tab.address() == "/?dinner=lunch-2" and hosts(tab) == "S-----"

  give_up(tab)
  tab.reload()
  press_meals(tab, "lunch")
  expect tab.address() == "/?dinner=lunch-1" and notes(tab) == three_notes

  give_up(tab)
  press_meals(tab, "snack lunch")
  expect tab.address().starts_with("/?dinner=lunch-")
  expect tab.address() is not "/?dinner=lunch-1" | "/?dinner=lunch-2"
  expect figures(tab)[0] == "0" and tab.is_visible(cough)
}

test "a lunch that's left by New dinner keeps its notes, and only waits once it's opened again" {
  tab = begin_lunch()
  for button in ["New dinner", "Start"] { tab.click(button) }
  untouched = tab.address()
  expect untouched != "/?dinner=lunch-1"
  tab.reload()
  press_meals(tab, "snack lunch")
  expect tab.address() == untouched and notes(tab).is_empty()

  tab.visit("/?dinner=lunch-1")
  expect notes(tab) == three_notes
  tab.visit("/?dinner=lunch-2")
  press_meals(tab, "lunch")
  expect tab.address() == "/?dinner=lunch-1" and notes(tab) == three_notes
}
