import test_tabs { BrowserTab, css, role }

import ./playing { give_up_by_keys, hosts, open_lunch, pick, picked, put, settle, speech }

with test_tabs

fn drag(tab: BrowserTab, name: Str, host: Str) {
  tab.drag(role(:button, name), role(:button, host))
  settle()
}

// Presses on a fish, and moves to a point in the tank's own units without letting go.
fn carry(tab: BrowserTab, name: Str, x: F64, y: F64) {
  tab.hover(role(:button, name))
  tab.pointer_down()
  tab.point_at(css("#tank"), x, y)
}

test "a fish that's dropped on another goes inside it, with all that it holds" {
  tab = open_lunch()
  drag(tab, "Dragonfish", "Barreleye")
  drag(tab, "Barreleye", "Swallower")
  expect hosts(tab) == "-S-B--" and picked(tab).is_empty()
  pick(tab, "Eelpout")
  expect picked(tab) == ["Eelpout"]
}

test "a drag says where it will land, which can be a belly or open water" {
  tab = open_lunch()
  carry(tab, "Eelpout", 480.0, 400.0)
  expect tab.texts(css(".carried")) == ["into the Swallower"] and hosts(tab) == "------"
  tab.pointer_up()
  settle()
  expect hosts(tab) == "----S-" and tab.count(css(".carried")) == 0

  carry(tab, "Eelpout", 20.0, 600.0)
  expect tab.texts(css(".carried")) == ["into open water"]
  tab.pointer_up()
  expect hosts(tab) == "------"
}

test "a fish can't be dropped into its own dinner" {
  tab = open_lunch()
  put(tab, "Dragonfish", "Barreleye")
  drag(tab, "Barreleye", "Dragonfish")
  expect hosts(tab) == "---B--"
  expect speech(tab)[0] == "The Barreleye can’t go inside a fish that it holds."
}

test "Escape, or letting go outside the tank, abandons a drag" {
  tab = open_lunch()
  put(tab, "Eelpout", "Anglerfish")
  carry(tab, "Eelpout", 20.0, 600.0)
  tab.press("escape")
  tab.pointer_up()
  carry(tab, "Eelpout", 1200.0, 300.0)
  tab.pointer_up()
  expect hosts(tab) == "----A-" and tab.count(css(".lifted")) == 0 and picked(tab).is_empty()
}

test "a fish that's dropped where it was stays put, and isn't picked" {
  tab = open_lunch()
  carry(tab, "Eelpout", 480.0, 400.0)
  tab.point_at(role(:button, "Eelpout"), 30.0, 30.0)
  tab.pointer_up()
  expect hosts(tab) == "------" and picked(tab).is_empty() and tab.is_disabled("Undo")
}

test "a shaky click still picks the fish" {
  tab = open_lunch()
  tab.point_at(role(:button, "Eelpout"), 40.0, 40.0)
  tab.pointer_down()
  tab.point_at(role(:button, "Eelpout"), 52.0, 44.0)
  tab.pointer_up()
  expect picked(tab) == ["Eelpout"]
}

test "a finger can tap and drag, and a touch that's interrupted moves nothing" {
  tab = open_lunch()
  tab.tap(role(:button, "Anglerfish"))
  expect picked(tab) == ["Anglerfish"]
  for is_interrupted in [true, false] {
    tab.finger_down(role(:button, "Eelpout"), 50.0, 40.0)
    tab.finger_move(css("#tank"), 480.0, 400.0)
    if is_interrupted { tab.cancel_touch() } else { tab.finger_up() }
    expect hosts(tab) == if is_interrupted { "------" } else { "----S-" }
  }
}

test "going Back to a smaller dinner in the middle of a drag drops nothing" {
  tab = open_lunch()
  tab.click(css("#meal-banquet"))
  carry(tab, "Lanternfish", 480.0, 400.0)
  expect tab.count(css(".carried")) == 1
  tab.back()
  expect tab.count(css(".carried")) == 0
  tab.pointer_up()
  expect hosts(tab) == "------"
}

test "a fish that's dropped after the round has ended isn't a move, and leaves nothing to undo" {
  tab = open_lunch()
  carry(tab, "Eelpout", 480.0, 400.0)
  give_up_by_keys(tab)
  settle()
  tab.point_at(css("#fish-1"), 40.0, 40.0)
  expect tab.count(css(".carried")) == 1
  tab.pointer_up()
  tab.press("ctrl+z")
  tab.click("Your drawing")
  expect hosts(tab) == "------" and tab.count(css(".carried")) == 0
}
