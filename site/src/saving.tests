import test_tabs { BrowserTab, css, open_blank_tab, open_tab, wait }

import ./playing {
  ask, cough, diary_key, draw_lunch, figures, hosts, notes, open_lunch, put, type_keys,
}

with test_tabs

test "a reload keeps the notes and the drawing, and doesn't give a second try" {
  tab = open_lunch()
  ask(tab, "Dragonfish", "Fangtooth")
  put(tab, "Fangtooth", "Eelpout")
  tab.reload()
  expect notes(tab) == ["D & F meet in E"] and hosts(tab) == "-----E"
  expect figures(tab) == ["1", "8", "787"]

  tab.click(cough)
  tab.click("Give up")
  tab.reload()
  expect tab.is_visible("Not this time") and not tab.is_visible(cough)
}

test "two tabs on one dinner share its notes, and Undo can't erase the other's work" {
  (one, other) = (open_lunch(), open_lunch())
  ask(one, "Dragonfish", "Fangtooth")
  put(one, "Fangtooth", "Eelpout")
  ask(other, "Anglerfish", "Eelpout")
  put(other, "Eelpout", "Anglerfish")
  for tab in [one, other] {
    expect notes(tab) == ["D & F meet in E", "A holds E"] and hosts(tab) == "----AE"
  }

  expect one.is_disabled("Undo") and other.is_enabled("Undo")
}

// Gives a tab the diary that was written elsewhere, unheard, as if it had been asleep meanwhile.
fn sleep_through(tab: BrowserTab, play: fn(BrowserTab)) {
  awake = open_tab(tab.address(), browser: "awake")
  awake.set_frame_rate(5)
  play(awake)
  tab.store(:local, diary_key, awake.stored(:local, diary_key), is_heard: false)
}

test "a tab that slept through the end of a round doesn't give a second try" {
  tab = open_lunch()
  sleep_through(tab, awake => {
    awake.click(cough)
    awake.click("Give up")
  })

  put(tab, "Fangtooth", "Eelpout")
  expect tab.is_visible("Not this time") and not tab.is_visible(cough)
  tab.reload()
  expect tab.is_visible("Not this time") and not tab.is_visible(cough)
}

test "a tab that slept through some questions doesn't wipe them off the score" {
  tab = open_lunch()
  sleep_through(tab, awake => {
    ask(awake, "Dragonfish", "Fangtooth")
    ask(awake, "Anglerfish", "Eelpout")
  })

  ask(tab, "Eelpout", "Anglerfish")
  expect notes(tab) == ["D & F meet in E", "A holds E"] and figures(tab) == ["2", "8", "103"]
}

test "a tab that slept through some moves doesn't wipe out the drawing" {
  // The last move would put the Anglerfish inside a fish that it has come to hold.
  (keys, drawn) = each(("d f q", "SESBAE"), ("f c p", "SESBAC"), ("a d p", "SESBAE"))
  tab = open_lunch()
  sleep_through(tab, draw_lunch)
  type_keys(tab, keys)
  expect hosts(tab) == drawn
  tab.reload()
  expect hosts(tab) == drawn
}

test "a tab that slept through some moves is judged by the drawing that it showed" {
  tab = open_lunch()
  draw_lunch(tab)
  sleep_through(tab, awake => type_keys(awake, "f c p"))
  tab.click(cough)
  tab.click("Gamble")
  tab.click("Skip")
  expect tab.is_visible("You had every fish in the right belly.")
}

test "a saved question that makes no sense is passed over, and doesn't interrupt the game" {
  tab = open_lunch()
  ask(tab, "Dragonfish", "Fangtooth")
  saved = tab.stored(:local, diary_key) else ""
  expect saved.contains(`"second":6`)
  tab.store(:local, diary_key, saved.replace(`"second":6`, `"second":60`))
  put(tab, "Fangtooth", "Eelpout")
  expect notes(tab).is_empty() and hosts(tab) == "-----E" and tab.is_enabled("Undo")
}

test "the game goes on when storage is full" {
  tab = open_lunch()
  ask(tab, "Dragonfish", "Fangtooth")
  tab.set_storage_full(true)
  ask(tab, "Anglerfish", "Eelpout")
  put(tab, "Eelpout", "Anglerfish")
  expect figures(tab)[0] == "2" and hosts(tab) == "----A-"
}

test "storage that can't be read is passed over" {
  tab = open_blank_tab()
  tab.store(:local, diary_key, "[fish")
  tab.visit("/")
  expect figures(tab)[0] == "0"
}
