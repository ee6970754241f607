import test_tabs { BoundingBox, BrowserTab, css }

import ./playing {
  ask, draw_lunch, figures, hosts, marks, open_lunch, pick, picked, put, settle, speech,
}

with test_tabs

fn offers(tab: BrowserTab) -> List<Text> { tab.texts(css(".moves button")) }

fn has_middle_of(box: BoundingBox, other: BoundingBox) -> Bool {
  (x, y) = (other.x + other.width / 2.0, other.y + other.height / 2.0)
  box.x < x < box.x + box.width and box.y < y < box.y + box.height
}

// The victims that are on screen within this fish's belly.
fn seen_inside(tab: BrowserTab, host: Int) -> List<Int> {
  belly = tab.bounding_box(css(".wall[data-fish='{host}']"))
  [1, 2, 3, 4, 5, 6].filter(
    fish => fish != host and has_middle_of(belly, tab.bounding_box(css("#fish-{fish}")))
  )
}

test "the picture shows each fish in the bellies that it was put in, and drawing is free" {
  tab = open_lunch()
  expect hosts(tab) == "------" and seen_inside(tab, 0).is_empty()
  draw_lunch(tab)
  expect hosts(tab) == "SESBAE" and figures(tab)[0] == "0"

  // The outer bellies are painted first, or they'd cover the inner ones.
  walls =
    [1, 2, 3, 4].map(place => tab.attribute(css(".wall:nth-child({place})"), "data-fish") else "")
  expect walls.join("") == "0152" and tab.count(css(".wall")) == 4
  expect seen_inside(tab, 0) == [1, 2, 3, 4, 5, 6] and seen_inside(tab, 1) == [2, 4, 5, 6]
  expect seen_inside(tab, 5) == [2, 4, 6] and seen_inside(tab, 2) == [4]
}

test "only moves that are possible, and would change something, are offered" {
  tab = open_lunch()
  put(tab, "Anglerfish", "Barreleye")
  pick(tab, "Barreleye")
  expect offers(tab).is_empty()
  pick(tab, "Anglerfish")
  expect offers(tab).is_empty()
  pick(tab, "Swallower")
  expect offers(tab) == ["Put Anglerfish in Swallower"]
  pick(tab, "Swallower")
  tab.click("Take Anglerfish out")
  expect hosts(tab) == "------" and picked(tab).is_empty()
}

test "either of two picked fish can go in the other" {
  tab = open_lunch()
  pick(tab, "Anglerfish")
  pick(tab, "Eelpout")
  tab.click("Put Eelpout in Anglerfish")
  expect hosts(tab) == "----A-"
}

test "each note says how the drawing stands against it" {
  tab = open_lunch()
  ask(tab, "Anglerfish", "Eelpout")
  ask(tab, "Dragonfish", "Fangtooth")
  ask(tab, "Anglerfish", "Coffinfish")
  put(tab, "Eelpout", "Anglerfish")
  expect speech(tab)
    == ["Nothing there contradicts your notes.", "You have 5 more fish to put inside someone."]
  put(tab, "Dragonfish", "Fangtooth")
  expect marks(tab) == ["Your drawing agrees", "Your drawing contradicts this", "Not drawn yet"]
  expect speech(tab)[0] == "That drawing contradicts 1 of your notes."
}

test "a finished drawing is only called certain once nothing else fits" {
  tab = open_lunch()
  ask(tab, "Dragonfish", "Fangtooth")
  draw_lunch(tab)
  expect speech(tab)[1] == "But it’s only one of 787 nestings that fit. Ask again, or gamble."
}

test "moves can be undone and redone, but questions can't be unasked" {
  tab = open_lunch()
  expect tab.is_disabled("Undo")
  put(tab, "Anglerfish", "Barreleye")
  ask(tab, "Dragonfish", "Fangtooth")
  put(tab, "Barreleye", "Swallower")
  tab.click("Undo")
  expect hosts(tab) == "B-----"
  tab.click("Undo")
  expect hosts(tab) == "------" and figures(tab)[0] == "1" and tab.is_disabled("Undo")
  tab.click("Redo")
  settle()
  expect hosts(tab) == "B-----" and seen_inside(tab, 2) == [1]
}

fn says_where_to_drag(tab: BrowserTab) -> Bool { tab.has_text(css("#tank"), "Drag fish in here,") }

test "the swallower's caption follows Undo, a new move ends Redo, and a reload ends Undo" {
  tab = open_lunch()
  put(tab, "Dragonfish", "Barreleye")
  expect says_where_to_drag(tab)
  put(tab, "Barreleye", "Swallower")
  expect not says_where_to_drag(tab)
  tab.click("Undo")
  expect says_where_to_drag(tab) and tab.is_enabled("Redo")
  put(tab, "Coffinfish", "Anglerfish")
  expect tab.is_disabled("Redo")
  tab.reload()
  expect hosts(tab) == "--AB--" and tab.is_disabled("Undo")
}
