import test_tabs { css, role, wait }

import ./playing {
  ask, cough, draw_lunch, give_up, hosts, open_lunch, picked, pin_down_lunch, put, speech,
  start_coughing, type_keys,
}

with test_tabs

test "a certain drawing needs no warning, and everyone comes out of the right mouth in turn" {
  tab = open_lunch()
  pin_down_lunch(tab)
  draw_lunch(tab)
  expect speech(tab)[1] == "No other nesting fits. Make the swallower cough!"
  tab.click(cough)
  wait(1500ms)
  expect hosts(tab) == "SESBAE" and tab.count(css(".verdict")) == 0

  steps = [
    ("Swallower coughs up the Anglerfish", "-ESBAE"),
    ("Swallower coughs up the Coffinfish", "-E-BAE"),
    ("Anglerfish coughs up the Eelpout", "-E-B-E"),
    ("Eelpout coughs up the Barreleye", "---B-E"),
    ("Barreleye coughs up the Dragonfish", "-----E"),
    ("Eelpout coughs up the Fangtooth", "------"),
  ]
  for index, (event, left) in steps {
    wait(1500ms)
    expect speech(tab) == ["The {event}.", "Just as you drew it."] and hosts(tab) == left
    expect tab.count(css(".verdict.right")) == index + 1
  }

  wait(1s)
  expect speech(tab)[1] == "You had every fish in the right belly."
  expect tab.count(css(".swimmer")) == 7 and tab.count(css(".wall")) == 0
}

test "a gamble is confirmed first, and a lost one shows the truth and marks the mistakes" {
  tab = open_lunch()
  ask(tab, "Dragonfish", "Fangtooth")
  draw_lunch(tab)
  put(tab, "Anglerfish", "Coffinfish")
  tab.click(cough)
  expect tab.has_text(role(:dialog), "one of 787 nestings")
  tab.click("Keep going")
  expect hosts(tab) == "CESBAE" and tab.is_enabled("Undo")

  start_coughing(tab, accept: "Gamble")
  expect hosts(tab) == "SESBAE"
  wait(3s)
  expect speech(tab)[1] == "Oh dear. You had it inside the Coffinfish."
  tab.click("Skip")
  expect speech(tab)[1] == "You had 1 of the 6 in the wrong place."
  expect tab.texts(css(".swimmer:has(.wrong)")) == ["Anglerfish"]
}

test "after giving up, she says of each fish where it was drawn, and counts the mistakes" {
  tab = open_lunch()
  put(tab, "Coffinfish", "Swallower")
  start_coughing(tab, accept: "Give up")
  expect speech(tab)
    == ["Here is the dinner as it really is.", "Now, a pinch of pepper. Stand well back."]
  wait(3s)
  expect speech(tab)
    == ["The Swallower coughs up the Anglerfish.", "Oh dear. You had it in open water."]
  wait(1500ms)
  expect speech(tab) == ["The Swallower coughs up the Coffinfish.", "Just as you drew it."]
  wait(7s)
  expect speech(tab)[1] == "You had 5 of the 6 in the wrong place."
  tab.click("The truth")
  expect hosts(tab) == "SESBAE"
  tab.click("Set free")
  expect hosts(tab) == "------"
}

test "a drawing that can't be right is called giving up, with the reason" {
  tab = open_lunch()
  ask(tab, "Anglerfish", "Coffinfish")
  tab.click(cough)
  expect tab.has_text(role(:dialog), "has 6 fish in open water")
  tab.click("Keep going")
  draw_lunch(tab)
  put(tab, "Coffinfish", "Anglerfish")
  tab.click(cough)
  expect tab.has_text(role(:dialog), "contradicts 1 of your notes") and tab.is_visible("Give up")
}

test "a gamble isn't taken on a drawing that another tab has spoiled since the warning" {
  (tab, other) = (open_lunch(), open_lunch())
  draw_lunch(tab)
  tab.click(cough)
  expect tab.is_visible("Gamble")
  type_keys(other, "f o")
  expect not tab.is_visible("Gamble")
  tab.click(cough)
  expect tab.has_text(role(:dialog), "has 1 fish in open water")
}

type Elsewhere = asks | moves | undoes | coughs | picks | changes_meal | leaves

test "a warning stays up for just as long as the round is the one that it was about" {
  set_time_limit(2m)
  deed = each(Elsewhere.all)
  (tab, other) = (open_lunch(), open_lunch())
  type_keys(other, "a s p")
  tab.click(cough)
  match deed {
    :asks => type_keys(other, "d f q")
    :moves => type_keys(other, "c s p")
    :undoes => type_keys(other, "ctrl+z")
    :coughs => start_coughing(other, accept: "Give up")
    :picks => type_keys(other, "d f")
    :changes_meal => other.click(css("#meal-snack"))
    :leaves => other.click("New dinner")
  }

  expect tab.is_visible("Give up") == (deed is :picks | :changes_meal | :leaves)
  expect tab.is_visible("Not this time") == (deed == :coughs)
}

test "pressing Enter twice doesn't give up by accident" {
  tab = open_lunch()
  tab.press_in(cough, "enter")
  expect tab.is_visible("Give up")
  tab.press("enter")
  expect not tab.is_visible("Give up") and tab.is_visible(cough)
}

test "once the truth is out nothing can be asked or moved, and the show can be watched again" {
  tab = open_lunch()
  put(tab, "Eelpout", "Coffinfish")
  expect tab.is_visible("Ask") and tab.is_visible("Undo")
  give_up(tab)
  wait(5s)
  tab.click(css("#fish-1"))
  tab.drag(css("#fish-1"), css("#fish-2"))
  expect picked(tab).is_empty() and hosts(tab) == "------"
  expect not tab.is_visible("Ask") and not tab.is_visible("Undo")
  tab.click("Watch again")
  expect hosts(tab) == "SESBAE"
}
