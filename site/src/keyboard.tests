import test_tabs { BrowserTab, css, role }

import ./playing {
  give_up_by_keys, hosts, notes, open_dinner, open_lunch, picked, speech, type_keys,
}

with test_tabs

test "initials pick fish, and the other keys ask, move, undo and let go" {
  tab = open_lunch()
  type_keys(tab, "d f q  f e p  e s p")
  expect notes(tab) == ["D & F meet in E"] and hosts(tab) == "----SE"
  type_keys(tab, "e o")
  expect hosts(tab) == "-----E"
  type_keys(tab, "ctrl+z ctrl+z ctrl+shift+z a")
  expect hosts(tab) == "----SE" and picked(tab) == ["Anglerfish"]
  type_keys(tab, "escape")
  expect picked(tab).is_empty()
}

type Capitals = by_shift | by_caps_lock

// A tab has no Caps Lock, but `key_down` sends a capital without Shift, just as that would.
fn type_capitals(tab: BrowserTab, way: Capitals, letters: Str) {
  if way == :by_shift { tab.key_down("shift") }
  for letter in letters.upper_ascii().words() {
    tab.key_down(letter)
    tab.key_up(letter)
  }

  if way == :by_shift { tab.key_up("shift") }
}

test "capitals pick, ask and move, and Undo and Redo keep their keys" {
  way = each(Capitals.all)
  tab = open_lunch()
  type_capitals(tab, way, "D B Q")
  expect notes(tab) == ["B holds D"]
  type_capitals(tab, way, "D B P")
  expect hosts(tab) == "---B--"
  type_capitals(tab, way, "D O")
  expect hosts(tab) == "------"
  tab.press("ctrl+z")
  expect hosts(tab) == "---B--"
  tab.press("ctrl+shift+z")
  expect hosts(tab) == "------"
}

test "every letter does just the same as a capital, whether none, one or two fish are picked" {
  set_time_limit(2m)
  (way, picks) = (each(Capitals.all), each("", "a", "a s"))
  small = open_dinner("banquet-1", frame_rate: 2, browser: "small")
  capital = open_dinner("banquet-1", frame_rate: 2, browser: "capital")

  // The Anglerfish starts in a belly, so that it can be taken out.
  for tab in [small, capital] { type_keys(tab, "a b p") }
  for letter in "a b c d e f g h i j k l m n o p q r s t u v w x y z".words() {
    for tab in [small, capital] { type_keys(tab, "escape {picks}") }
    small.press(letter)
    type_capitals(capital, way, letter)
    expect picked(capital) == picked(small) and speech(capital) == speech(small)
  }

  expect hosts(capital) == hosts(small) and notes(capital) == notes(small)
}

test "keys that don't apply do nothing, and nor does the initial of a fish that isn't here" {
  tab = open_lunch()
  type_keys(tab, "q p o l a q p")
  expect notes(tab).is_empty() and hosts(tab) == "------" and picked(tab) == ["Anglerfish"]
}

test "a move that she refuses lets go of both fish, and leaves nothing to undo" {
  tab = open_lunch()
  type_keys(tab, "d b p  b e p  e d p")
  expect speech(tab)
    == ["The Eelpout can’t go inside a fish that it holds.", "Take the Dragonfish out of it first."]
  expect hosts(tab) == "-E-B--" and picked(tab).is_empty()
  tab.click("Undo")
  expect hosts(tab) == "---B--"
}

test "Enter and Space pick the fish that has the focus" {
  tab = open_lunch()
  tab.press_in(role(:button, "Eelpout"), "enter")
  tab.press_in(role(:button, "Barreleye"), "space")
  expect picked(tab) == ["Barreleye", "Eelpout"]
}

test "holding a key down picks a fish just once" {
  (key, has_shift) =
    each(("e", false), ("E", false), ("E", true), ("enter", false), ("space", false))
  tab = open_lunch()
  tab.focus(role(:button, "Eelpout"))
  if has_shift { tab.key_down("shift") }
  tab.key_down(key)
  for _ in 0..3 {
    tab.key_repeat(key)
    expect picked(tab) == ["Eelpout"]
  }
}

test "the help works through an example, and keeps its keys from the game" {
  tab = open_lunch()
  tab.click("How to play")
  expect notes(tab) == ["C & D meet in A", "A holds D", "C & E meet in S"]
  type_keys(tab, "a b q escape")
  expect tab.count(css("dialog")) == 0 and notes(tab).is_empty() and picked(tab).is_empty()
}

test "what each mark on a note means can be found out without a mouse" {
  tab = open_lunch()
  tab.press_in("How to play", "enter")
  for (mark, meaning) in [
    ("agrees", "Your drawing agrees"),
    ("undrawn", "Not drawn yet"),
    ("clashes", "Your drawing contradicts this"),
  ] {
    expect tab.texts(css("dialog li:has(.{mark})")) == [meaning]
  }
}

test "every tooltip is on something that takes the focus, or has its words in the help" {
  tab = open_lunch()
  type_keys(tab, "a e q  d f q  a c q  e a p  d f p")
  if each(false, true) { give_up_by_keys(tab) }

  tab.press_in("How to play", "enter")
  var unexplained = "main [data-tip]:not(button, [tabindex='0'])"
  expect tab.count(css(unexplained)) >= 3
  for words in tab.texts(css("dialog li")) { unexplained += ":not([data-tip=\"{words}\"])" }
  expect tab.count(css(unexplained)) == 0
}

test "no run of clicks, keys and reloads breaks the page" {
  set_time_limit(2m)
  open_lunch().run_random_steps(80)
}
