import test_tabs { css, open_blank_tab, wait }

import ./playing { ask, cough, figures, hosts, notes, open_lunch, put }

with test_tabs

test "a reload keeps the notes and the drawing, and doesn't give a second try" {
  tab = open_lunch()
  ask(tab, "Dragonfish", "Fangtooth")
  put(tab, "Fangtooth", "Eelpout")
  tab.reload()
  expect notes(tab) == ["D & F meet in E"] and hosts(tab) == "-----E"
  expect figures(tab) == ["1", "8", "787"]

  tab.click(cough)
  tab.click("Give up")
  tab.reload()
  expect tab.is_visible("Not this time") and not tab.is_visible(cough)
}

test "two tabs on one dinner share its notes, and Undo can't erase the other's work" {
  (one, other) = (open_lunch(), open_lunch())
  ask(one, "Dragonfish", "Fangtooth")
  put(one, "Fangtooth", "Eelpout")
  ask(other, "Anglerfish", "Eelpout")
  put(other, "Eelpout", "Anglerfish")
  for tab in [one, other] {
    expect notes(tab) == ["D & F meet in E", "A holds E"] and hosts(tab) == "----AE"
  }

  expect one.is_disabled("Undo") and other.is_enabled("Undo")
}

test "the game goes on when storage is full" {
  tab = open_lunch()
  ask(tab, "Dragonfish", "Fangtooth")
  tab.set_storage_full(true)
  ask(tab, "Anglerfish", "Eelpout")
  put(tab, "Eelpout", "Anglerfish")
  expect figures(tab)[0] == "2" and hosts(tab) == "----A-"
}

test "storage that can't be read is passed over" {
  tab = open_blank_tab()
  tab.store(:local, "who-swallowed-whom", "[fish")
  tab.visit("/")
  expect figures(tab)[0] == "0"
}
