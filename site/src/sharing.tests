// Copying a dinner's link. test/refused_copy.mjs has a browser that won't.
import test_tabs { css, wait }

import ./playing { cough, give_up, open_dinner, open_lunch }

with test_tabs

const copied = css(".page :not(:has(*))", text: "Copied a link to this very dinner.")

test "the word that a link was copied can be seen, and covers no button" {
  is_phone = each(false, true)
  tab = if is_phone {
    open_dinner("lunch-1", window: (320, 568), has_touch: true)
  } else {
    open_lunch()
  }

  give_up(tab)
  tab.hover("Challenge a friend")
  another = tab.bounding_box("Another lunch")
  if is_phone { tab.tap("Challenge a friend") } else { tab.click("Challenge a friend") }
  expect (tab.copied() else "").ends_with("/?dinner=lunch-1")
  message = tab.bounding_box(copied)
  expect message.y >= 0.0 and message.y + message.height <= if is_phone { 568.0 } else { 800.0 }
  expect tab.bounding_boxes(css(".page button")).all(box => not box.overlaps(message))

  // It hasn't pushed the next button away either.
  expect tab.bounding_box("Another lunch") == another
  if is_phone { tab.tap("Another lunch") } else { tab.click("Another lunch") }
  expect tab.address() != "/?dinner=lunch-1" and tab.is_visible(cough)
}

test "the word that a link was copied goes after five seconds, or with its dinner" {
  tab = open_lunch()
  give_up(tab)
  tab.click("Another lunch")
  give_up(tab)
  tab.click("Challenge a friend")
  tab.hover(copied)
  wait(4s)
  expect tab.is_visible(copied)
  wait(2s)
  expect not tab.is_visible(copied)

  tab.click("Challenge a friend")
  expect tab.is_visible(copied)
  tab.back()
  expect tab.is_visible("Challenge a friend") and not tab.is_visible(copied)
}
