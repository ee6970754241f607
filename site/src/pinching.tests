// Touches with more than one finger.
import random
import test_tabs { BrowserTab, css, role }

import ./playing { hosts, open_dinner, picked, settle, type_keys }

with test_tabs

const tank = css("#tank")
const fangtooth = role(:button, "Fangtooth")

fn touch(tab: BrowserTab, target: Str, finger: Int) {
  box = tab.bounding_box(target)
  tab.finger_down(target, box.width / 2.0, box.height / 2.0, finger: finger)
}

fn slide_to(tab: BrowserTab, target: Str, finger: Int) {
  box = tab.bounding_box(target)
  tab.finger_move(target, box.width / 2.0, box.height / 2.0, finger: finger)
}

fn expect_untouched(tab: BrowserTab) {
  expect hosts(tab) == "------------" and picked(tab).is_empty() and tab.is_disabled("Undo")
  expect tab.count(css(".carried, .lifted")) == 0
}

type Pinch = from_a_fish | onto_a_fish | during_a_drag

test "a pinch moves no fish, and a drag straight afterwards does" {
  tab = open_dinner("banquet-1", window: (360, 640), has_touch: true)
  match each(Pinch.from_a_fish, :onto_a_fish, :during_a_drag) {
    :from_a_fish => {
      touch(tab, fangtooth, 1)
      touch(tab, role(:button, "Icefish"), 2)
      slide_to(tab, role(:button, "Barreleye"), 1)
      tab.finger_move(tank, 420.0, 500.0, finger: 2)
    }
    :onto_a_fish => {
      tab.finger_down(tank, 220.0, 570.0, finger: 1)
      touch(tab, role(:button, "Anglerfish"), 2)
      slide_to(tab, role(:button, "Swallower"), 2)
    }
    :during_a_drag => {
      touch(tab, fangtooth, 1)
      tab.finger_move(tank, 220.0, 200.0, finger: 1)
      expect tab.texts(css(".carried")) == ["into the Swallower"]
      tab.finger_down(tank, 220.0, 570.0, finger: 2)
    }
  }

  for finger in [1, 2] { tab.finger_up(finger: finger) }
  expect_untouched(tab)

  touch(tab, fangtooth, 1)
  slide_to(tab, role(:button, "Swallower"), 1)
  tab.finger_up()
  expect hosts(tab) == "-----S------"
}

// A finger can come down on a fish, on a button that would move one, or on nothing much.
const places: List<Text> = [
  "#fish-1", "#fish-2", "#fish-3", "#fish-4", "#fish-0", ".moves button:first-child",
  ".undo button:first-child", ".undo", "h1", ".speech", ".figures", "#tank", ".page",
]

fn land(tab: BrowserTab, place: Str, finger: Int) {
  match place {
    "#tank" => tab.finger_down(tank, 900.0, 600.0, finger: finger)
    // This is on Redo, which is disabled, and so can't be a step's target.
    ".undo" => tab.finger_down(css(".undo"), 66.0, 22.0, finger: finger)
    // This is the margin beside the tank.
    ".page" => tab.finger_down(css(".page"), 4.0, 400.0, finger: finger)
    else => touch(tab, css(place), finger)
  }
}

test "no touch that has had two fingers down moves or picks a fish, whatever the fingers do" {
  set_time_limit(4m)
  var rng = random.new(each(1..=2))
  tab = open_dinner("lunch-1", window: (800, 1600), has_touch: true)
  type_keys(tab, "d b p  e f")
  settle()
  for _ in 0..12 {
    // A slide with several fingers down zooms the page, and may take any target off the screen. So
    // after one they only lift.
    var down = List<Int>(), has_had_two = false, is_ending = false
    while not has_had_two or not down.is_empty() {
      finger = 1 + rng.below(3)
      if not down.has(finger) {
        if is_ending { continue }
        land(tab, places[rng.below(places.size)], finger)
        down.push(finger)
        if down.size == 2 { has_had_two = true }
      } else if is_ending or (has_had_two and rng.below(2) == 0) {
        tab.finger_up(finger: finger)
        down.retain(it => it != finger)
      } else {
        slide_to(tab, css("#fish-{rng.below(7)}"), finger)
        is_ending = down.size > 1
      }

      if has_had_two { expect tab.count(css(".carried, .lifted")) == 0 }
    }

    expect hosts(tab) == "---B--" and picked(tab) == ["Eelpout", "Fangtooth"]

    // The next touch is an ordinary one.
    for expected in [1, 2] {
      tab.tap(fangtooth)
      expect picked(tab).size == expected
    }
  }
}
