// Where a meal's button leads.
import random
import test_tabs { BrowserTab, css, role }

import ./playing {
  cough, figures, give_up, hints_taken, hosts, notes, open_dinner, open_lunch, put, start_coughing,
  take_hint, three_questions, type_keys,
}

with test_tabs

const three_notes: List<Text> = ["B holds D", "B & F meet in E", "A holds E"]

fn begin_lunch() -> BrowserTab {
  tab = open_lunch()
  type_keys(tab, three_questions)
  tab
}

fn press_meals(tab: BrowserTab, meals: Str) {
  for meal in meals.words() { tab.click(css("#meal-{meal}")) }
}

test "a look back at old results doesn't lose a half-played lunch" {
  tab = open_lunch()
  give_up(tab)
  tab.click("Another lunch")
  type_keys(tab, three_questions)
  (mine, my_notes) = (tab.address(), notes(tab))
  expect my_notes.size == 3
  tab.back()
  press_meals(tab, "snack lunch")
  expect tab.address() == mine and notes(tab) == my_notes

  tab.visit("/?dinner=lunch-1")
  press_meals(tab, "lunch")
  expect tab.address() == mine and notes(tab) == my_notes
}

test "nor does a look at a friend's lunch, though the next visit opens that" {
  tab = begin_lunch()
  open_dinner("lunch-2").close()
  tab.visit("/")
  expect tab.address() == "/?dinner=lunch-2"
  for _ in 0..2 {
    press_meals(tab, "lunch")
    expect tab.address() == "/?dinner=lunch-1" and notes(tab) == three_notes
  }

  // The second press added nothing to the history.
  tab.back()
  expect tab.address() == "/?dinner=lunch-2"
}

test "of several lunches that are waiting, the latest comes first, and a new one after them all" {
  tab = begin_lunch()
  tab.visit("/?dinner=lunch-2")
  put(tab, "Anglerfish", "Swallower")
  press_meals(tab, "snack lunch")
  expect tab.address() == "/?dinner=lunch-2" and hosts(tab) == "S-----"

  give_up(tab)
  tab.reload()
  press_meals(tab, "lunch")
  expect tab.address() == "/?dinner=lunch-1" and notes(tab) == three_notes

  give_up(tab)
  press_meals(tab, "snack lunch")
  expect tab.address().starts_with("/?dinner=lunch-")
  expect tab.address() is not "/?dinner=lunch-1" | "/?dinner=lunch-2"
  expect figures(tab)[0] == "0" and tab.is_visible(cough)
}

test "a lunch that's left by New dinner keeps its notes, and only waits once it's opened again" {
  tab = begin_lunch()
  for button in ["New dinner", "Start"] { tab.click(button) }
  untouched = tab.address()
  expect untouched != "/?dinner=lunch-1"
  tab.reload()
  press_meals(tab, "snack lunch")
  expect tab.address() == untouched and notes(tab).is_empty()

  tab.visit("/?dinner=lunch-1")
  expect notes(tab) == three_notes
  tab.visit("/?dinner=lunch-2")
  press_meals(tab, "lunch")
  expect tab.address() == "/?dinner=lunch-1" and notes(tab) == three_notes
}

test "a lunch that's waiting in front of me stays there, though another was played since" {
  tab = begin_lunch()
  type_keys(open_dinner("lunch-2"), "a b q")
  press_meals(tab, "lunch")
  expect tab.address() == "/?dinner=lunch-1"
  press_meals(tab, "snack lunch")
  expect tab.address() == "/?dinner=lunch-2"
}

test "a lunch that one tab leaves keeps its hint, and waits again once another tab plays it" {
  (tab, other) = (begin_lunch(), open_lunch())
  _ = take_hint(tab)
  for button in ["New dinner", "Start"] { tab.click(button) }
  untouched = tab.address()
  press_meals(tab, "snack lunch")
  expect tab.address() == untouched

  put(other, "Anglerfish", "Swallower")
  press_meals(tab, "lunch")
  expect notes(tab) == three_notes and hints_taken(tab) == "You’ve taken 1 hint."
}

test "a lunch with a hint and a move, but no notes, is left with no warning and keeps both" {
  tab = open_lunch()
  _ = take_hint(tab)
  put(tab, "Anglerfish", "Swallower")
  tab.click("New dinner")
  untouched = tab.address()
  expect tab.count(role(:dialog)) == 0
  expect untouched.starts_with("/?dinner=lunch-") and untouched != "/?dinner=lunch-1"
  press_meals(tab, "snack lunch")
  expect tab.address() == untouched

  tab.visit("/?dinner=lunch-1")
  expect hints_taken(tab) == "You’ve taken 1 hint." and hosts(tab) == "S-----"
  type_keys(tab, "d b q")
  tab.click("New dinner")
  expect tab.has_text(role(:dialog), "Start a new dinner?")
  expect tab.has_text(role(:dialog), "You’ve asked 1 question about this one.")
}

test "Keep going doesn't leave a lunch" {
  tab = begin_lunch()
  for button in ["New dinner", "Keep going"] { tab.click(button) }
  open_dinner("lunch-2").close()
  press_meals(tab, "snack lunch")
  expect tab.address() == "/?dinner=lunch-1"
}

test "Lunch doesn't take away the lunch that I'm playing when storage is full" {
  tab = begin_lunch()
  tab.visit("/?dinner=lunch-2")
  tab.set_storage_full(true)
  type_keys(tab, "a b q")
  press_meals(tab, "lunch")
  expect tab.address() == "/?dinner=lunch-2" and notes(tab).size == 1
}

// What the player knows of a dinner, with nothing taken from the diary.
data Known {
  address: Text,
  has_note: Bool = false,
  has_move: Bool = false,
  is_over: Bool = false,
  is_left: Bool = false,
}

fn Known.is_waiting(self) -> Bool { (@has_note or @has_move) and not @is_over and not @is_left }

// The dinner that was opened or played last is last.
data Memory { dinners: List<Known> = [] }

fn Memory.of(self, address: Str) -> Known {
  @dinners.first_where(it => it.address == address) else Known { address }
}

fn Memory.open_or_play(edit self, dinner: Known) {
  @dinners.retain(it => it.address != dinner.address)
  @dinners.push(Known { ..dinner, is_left: false })
}

// This is none if the button should deal a new dinner.
fn Memory.destination(self, meal: Str, here: Known) -> Text? {
  is_here = here.address.contains(meal)
  if is_here and here.is_waiting() { return here.address }
  dinners = @dinners.filter(it => it.address.contains(meal))
  if dinners.last_where(it => it.is_waiting()) is some(waiting) { return waiting.address }
  if is_here { return here.address }
  latest = try dinners.last()
  if latest.is_over { none } else { latest.address }
}

type Step = link | meal | ask | move | give_up | start_coughing | new_dinner | reload | next_visit

// Takes steps at random, and compares where each meal's button and each visit leads with `memory`.
fn wander(tabs: [BrowserTab], edit memory: Memory, steps: [Step], count: Int) {
  var rng = random.new(each(1..=3))
  for _ in 0..count {
    tab = tabs[rng.below(tabs.size)]
    here = memory.of(tab.address())
    meal = ["snack", "lunch", "lunch"][rng.below(3)]
    step = steps[rng.below(steps.size)]
    if here.is_over and step is :ask | :move | :give_up | :start_coughing { continue }
    match step {
      :link => tab.visit("/?dinner={meal}-{1 + rng.below(3)}")
      :meal => {
        press_meals(tab, meal)
        if memory.destination(meal, here) is some(due) {
          expect tab.address() == due
        } else {
          expect tab.address().contains(meal)
          expect memory.dinners.all(it => it.address != tab.address())
        }

        if tab.address() == here.address { continue }
      }
      :ask => type_keys(tab, "a b q")
      :move => type_keys(tab, if here.has_move { "a o" } else { "a s p" })
      :give_up => give_up(tab)
      :start_coughing => start_coughing(tab, accept: "Give up")
      :new_dinner => {
        tab.click("New dinner")
        if here.has_note and not here.is_over { tab.click("Start") }
        for edit dinner in memory.dinners {
          if dinner.address == here.address { dinner.is_left = true }
        }
      }
      :reload => tab.reload()
      :next_visit => {
        tab.visit("/")
        expect tab.address() == memory.dinners.last()?.address
      }
    }

    var now = memory.of(tab.address())
    if step == :ask { now.has_note = true }
    if step == :move { now.has_move = not now.has_move }
    if step is :give_up | :start_coughing { now.is_over = true }
    memory.open_or_play(now)
    expect notes(tab).size == if now.has_note { 1 } else { 0 }
  }
}

test "whatever two tabs open, play and leave, a meal's button leads to the dinner that's waiting" {
  set_time_limit(4m)
  tabs = [open_lunch(), open_dinner("lunch-2")]
  var memory = Memory {}

  // There's something to lose from the start.
  for tab in tabs {
    type_keys(tab, "a b q")
    memory.open_or_play(Known { address: tab.address(), has_note: true })
  }

  // Links and meals are drawn most often, since it's between them that a dinner can get lost.
  steps: List<Step> = [
    :link, :link, :link, :meal, :meal, :meal, :meal, :ask, :ask, :move, :move, :give_up,
    :new_dinner, :new_dinner, :reload, :next_visit,
  ]
  wander(tabs, edit memory, steps, 40)
}

test "while no dinner is waiting, a meal's button leads back to its latest until that's over" {
  set_time_limit(2m)
  tab = open_lunch()
  var memory = Memory { dinners: [Known { address: tab.address() }] }
  wander([tab], edit memory, [:link, :meal, :meal, :new_dinner, :start_coughing, :next_visit], 24)
}
