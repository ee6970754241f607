// Touches with more than one finger.
import test_tabs { BrowserTab, css, role }

import ./playing { hosts, open_on_phone, picked, settle }

with test_tabs

const tank = css("#tank")
const fangtooth = role(:button, "Fangtooth")

fn touch(tab: BrowserTab, target: Str, finger: Int) {
  box = tab.bounding_box(target)
  tab.finger_down(target, box.width / 2.0, box.height / 2.0, finger: finger)
}

fn slide_to(tab: BrowserTab, target: Str, finger: Int) {
  box = tab.bounding_box(target)
  tab.finger_move(target, box.width / 2.0, box.height / 2.0, finger: finger)
}

fn expect_untouched(tab: BrowserTab) {
  expect hosts(tab) == "------------" and picked(tab).is_empty() and tab.is_disabled("Undo")
  expect tab.count(css(".carried, .lifted")) == 0
}

type Pinch = from_a_fish | onto_a_fish | during_a_drag

test "a pinch moves no fish, and a drag straight afterwards does" {
  tab = open_on_phone("banquet-1", 360, 640)
  match each(Pinch.from_a_fish, :onto_a_fish, :during_a_drag) {
    :from_a_fish => {
      touch(tab, fangtooth, 1)
      touch(tab, role(:button, "Icefish"), 2)
      slide_to(tab, role(:button, "Barreleye"), 1)
      tab.finger_move(tank, 420.0, 500.0, finger: 2)
    }
    :onto_a_fish => {
      tab.finger_down(tank, 220.0, 570.0, finger: 1)
      touch(tab, role(:button, "Anglerfish"), 2)
      slide_to(tab, role(:button, "Swallower"), 2)
    }
    :during_a_drag => {
      touch(tab, fangtooth, 1)
      tab.finger_move(tank, 220.0, 200.0, finger: 1)
      expect tab.texts(css(".carried")) == ["into the Swallower"]
      tab.finger_down(tank, 220.0, 570.0, finger: 2)
    }
  }

  for finger in [1, 2] { tab.finger_up(finger: finger) }
  expect_untouched(tab)

  touch(tab, fangtooth, 1)
  slide_to(tab, role(:button, "Swallower"), 1)
  tab.finger_up()
  expect hosts(tab) == "-----S------"
}
