import test_tabs { css, role }

import ./playing { cough, hosts, notes, open_lunch, picked, type_keys }

with test_tabs

test "initials pick fish, and the other keys ask, move, undo and let go" {
  tab = open_lunch()
  type_keys(tab, "d f q  f e p  e s p")
  expect notes(tab) == ["D & F meet in E"] and hosts(tab) == "----SE"
  type_keys(tab, "e o")
  expect hosts(tab) == "-----E"
  type_keys(tab, "ctrl+z ctrl+z ctrl+shift+z a")
  expect hosts(tab) == "----SE" and picked(tab) == ["Anglerfish"]
  type_keys(tab, "escape")
  expect picked(tab).is_empty()
}

test "with Shift held, letters pick, ask and move, and Undo and Redo keep their keys" {
  tab = open_lunch()
  tab.key_down("shift")
  type_keys(tab, "d b q")
  expect notes(tab) == ["B holds D"]
  type_keys(tab, "d b p")
  expect hosts(tab) == "---B--"
  type_keys(tab, "d o")
  expect hosts(tab) == "------"
  tab.key_up("shift")
  tab.press("ctrl+z")
  expect hosts(tab) == "---B--"
  tab.press("ctrl+shift+z")
  expect hosts(tab) == "------"
}

test "keys that don't apply do nothing, and nor does the initial of a fish that isn't here" {
  tab = open_lunch()
  type_keys(tab, "q p o l a q p")
  expect notes(tab).is_empty() and hosts(tab) == "------" and picked(tab) == ["Anglerfish"]
}

test "Enter and Space pick the fish that has the focus" {
  tab = open_lunch()
  tab.press_in(role(:button, "Eelpout"), "enter")
  tab.press_in(role(:button, "Barreleye"), "space")
  expect picked(tab) == ["Barreleye", "Eelpout"]
}

test "holding a key down picks a fish just once" {
  key = each("e", "enter", "space")
  tab = open_lunch()
  tab.focus(role(:button, "Eelpout"))
  tab.key_down(key)
  for _ in 0..3 {
    tab.key_repeat(key)
    expect picked(tab) == ["Eelpout"]
  }
}

test "the help works through an example, and keeps its keys from the game" {
  tab = open_lunch()
  tab.click("How to play")
  expect notes(tab) == ["C & D meet in A", "A holds D", "C & E meet in S"]
  type_keys(tab, "a b q escape")
  expect tab.count(css("dialog")) == 0 and notes(tab).is_empty() and picked(tab).is_empty()
}

test "what each mark on a note means can be found out without a mouse" {
  tab = open_lunch()
  tab.press_in("How to play", "enter")
  for (mark, meaning) in [
    ("agrees", "Your drawing agrees"),
    ("undrawn", "Not drawn yet"),
    ("clashes", "Your drawing contradicts this"),
  ] {
    expect tab.texts(css("dialog li:has(.{mark})")) == [meaning]
  }
}

test "every tooltip is on something that takes the focus, or has its words in the help" {
  tab = open_lunch()
  type_keys(tab, "a e q  d f q  a c q  e a p  d f p")
  if each(false, true) {
    for button in [cough, "Give up", "Skip"] { tab.press_in(button, "enter") }
  }

  tab.press_in("How to play", "enter")
  var unexplained = "main [data-tip]:not(button, [tabindex='0'])"
  expect tab.count(css(unexplained)) >= 3
  for words in tab.texts(css("dialog li")) { unexplained += ":not([data-tip=\"{words}\"])" }
  expect tab.count(css(unexplained)) == 0
}

test "no run of clicks, keys and reloads breaks the page" {
  set_time_limit(2m)
  open_lunch().run_random_steps(80)
}
