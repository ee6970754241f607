import test_tabs { css, role, wait }

import ./playing {
  ask, best, cough, draw_lunch, earned, figures, finish, give_up, hosts, notes, open_dinner,
  open_lunch, pick_both, pin_down_lunch, put, start_coughing, three_questions, type_keys, verdict,
}
import ./rules/dinner { Dinner }

with test_tabs

test "a right drawing from fewer questions beats the solver, and the chart shows both" {
  tab = open_lunch()
  pin_down_lunch(tab)
  draw_lunch(tab)
  finish(tab)
  expect verdict(tab) == [
    "You beat the solver!",
    "You asked 5 questions, and the solver asked 8. You left nothing to chance.",
    "3 of 3 stars",
  ]

  // The counts are 16,807, 787, 103, 17, 3 and 1, and each y is 122 - 100 ln(count) / ln(16,807).
  yours = "14.0,22.0 52.5,53.5 91.0,74.4 129.5,92.9 168.0,110.7 206.5,122.0"
  expect tab.attribute(css(".you polyline"), "points") == yours
  solvers = tab.attribute(css(".solver polyline"), "points") else ""
  expect solvers.starts_with("14.0,22.0 ") and solvers.ends_with(" 322.0,122.0")
  expect tab.texts(css(".total")) == ["8", "5"]
}

test "as many questions as the solver is a tie, and one more loses a star" {
  set_time_limit(2m)
  is_tie = each(true, false)
  tab = open_lunch()
  pin_down_lunch(tab)
  for name in ["Barreleye", "Coffinfish", "Dragonfish"] { ask(tab, "Anglerfish", name) }
  if not is_tie { ask(tab, "Anglerfish", "Fangtooth") }
  draw_lunch(tab)
  finish(tab)
  expect verdict(tab)[0] == if is_tie { "You tied the solver!" } else { "Dinner unpacked" }
  expect earned(tab) == if is_tie { "3 of 3 stars" } else { "2 of 3 stars" }
  expect tab.count(css("aside .earned")) == if is_tie { 3 } else { 2 }
}

test "against a solver's 3, four questions get two stars and five get one" {
  asked = each(4, 5)
  tab = open_dinner("snack-6", frame_rate: 2)
  for keys in ["a b q", "a c q", "a d q", "b c q", "b d q"][..asked] { type_keys(tab, keys) }
  for fish, host in (Dinner { meal: :snack, number: 6 }).deal().hosts {
    pick_both(tab, fish, host else continue)
    tab.press("p")
  }

  finish(tab)
  expect verdict(tab)[1].starts_with("You asked {asked} questions, and the solver asked 3.")
  expect earned(tab) == if asked == 4 { "2 of 3 stars" } else { "1 of 3 stars" }
}

test "a wrong drawing is blamed on the notes only if they left a doubt" {
  is_settled = each(true, false)
  tab = open_lunch()
  if is_settled { pin_down_lunch(tab) } else { ask(tab, "Dragonfish", "Fangtooth") }
  give_up(tab)
  expect verdict(tab)[1].ends_with(
    if is_settled {
      "Your notes were enough, but your drawing didn’t follow them."
    } else {
      "Your notes still allowed 787 nestings."
    }
  )
}

test "a lucky guess wins, and is called one" {
  tab = open_lunch()
  ask(tab, "Dragonfish", "Fangtooth")
  draw_lunch(tab)
  finish(tab, accept: "Gamble")
  expect verdict(tab)[1]
    == "You asked 1 question, and the solver asked 8. Your gamble paid off: 787 nestings still fit your notes."
}

test "a blind guess is warned of, and earns two stars" {
  tab = open_lunch()
  draw_lunch(tab)
  tab.click(cough)
  expect tab.has_text(role(:dialog), "one of 16,807 nestings")
  expect tab.has_text(role(:dialog), "A gamble earns two stars at most.")
  tab.click("Gamble")
  tab.click("Skip")
  expect verdict(tab)[0] == "A lucky guess" and earned(tab) == "2 of 3 stars"
  expect best(tab, "lunch") == "2 of 3 stars"
}

test "one more question can turn a lucky guess into beating the solver" {
  is_sure = each(false, true)
  tab = open_lunch()
  type_keys(tab, three_questions)
  expect figures(tab) == ["3", "8", "11"]
  if is_sure { type_keys(tab, "a c q") }
  draw_lunch(tab)
  finish(tab, accept: if is_sure { none } else { "Gamble" })
  stars = if is_sure { "3 of 3 stars" } else { "2 of 3 stars" }
  expect verdict(tab)[0] == if is_sure { "You beat the solver!" } else { "A lucky guess" }
  expect earned(tab) == stars and best(tab, "lunch") == stars
}

test "against a solver's 8, a gamble never ties, and gets two stars up to 12 questions" {
  set_time_limit(2m)
  (asked, stars) = each((8, "2 of 3 stars"), (12, "2 of 3 stars"), (13, "1 of 3 stars"))
  tab = open_lunch()
  pairs = "a b, a c, a d, a e, a f, b c, b e, b f, c d, c e, c f, d e, d f".split(',').list()
  for pair in pairs[..asked] { type_keys(tab, "{pair} q") }
  if asked >= 12 {
    expect figures(tab)[2] == if asked == 12 { "5" } else { "3" }
  }

  draw_lunch(tab)
  finish(tab, accept: "Gamble")
  expect verdict(tab)[1].starts_with("You asked {asked} questions, and the solver asked 8.")
  expect verdict(tab)[0] == "A lucky guess" and earned(tab) == stars
  expect best(tab, "lunch") == stars
}

test "a gamble that was saved with three stars shows two, and its meal keeps the three" {
  sitting = `{"dinner":{"meal":"lunch","number":1},"questions":[],"hosts":[null,0,5,0,2,1,5],"is_over":true}`
  diary = `{"sittings":[` + sitting + `],"bests":[{"meal":"lunch","stars":3}]}`
  tab = open_dinner("lunch-1", saved: diary)
  expect verdict(tab)[0] == "A lucky guess" and earned(tab) == "2 of 3 stars"
  expect best(tab, "lunch") == "3 of 3 stars"
  tab.visit("/?dinner=snack-1")
  expect best(tab, "lunch") == "3 of 3 stars"
}

test "How to play says what a gamble earns" {
  tab = open_lunch()
  tab.click("How to play")
  expect tab.has_text(role(:dialog), "A gamble earns two stars at most.")
}

test "a wrong drawing gets no stars, and can be compared with the truth and the solver's notes" {
  tab = open_lunch()
  put(tab, "Eelpout", "Coffinfish")
  give_up(tab)
  expect verdict(tab)[0] == "Not this time" and earned(tab) == "0 of 3 stars"
  tab.click("The truth")
  expect hosts(tab) == "SESBAE"
  tab.click("Your drawing")
  expect hosts(tab) == "----C-" and notes(tab).is_empty()
  tab.click(role(:tab, "The solver’s notes"))
  expect notes(tab).size == 8
    and notes(tab)[..3] == ["A & C meet in S", "E holds D", "D & F meet in E"]
  tab.hover(css(".notes li:nth-child(3)"))
  expect tab.texts(css(".answer")) == ["Eelpout"]
}

test "a note that was pointed at when the coughing ended doesn't leave its fish lit" {
  tab = open_lunch()
  ask(tab, "Dragonfish", "Fangtooth")
  start_coughing(tab, accept: "Give up")
  tab.hover(css(".notes li"))
  expect tab.texts(css(".answer")) == ["Eelpout"]
  wait(12s)
  tab.hover(css("h1"))
  expect tab.is_visible("Not this time") and tab.count(css(".answer, .named")) == 0
}

type Swap = watch_again | other_list | other_dinner

test "whatever takes a note from under the pointer, its fish aren't lit once the pointer has gone" {
  set_time_limit(2m)
  swap = each(Swap.all)
  tab = open_lunch()
  give_up(tab)
  tab.click("Another lunch")
  tab.back()
  tab.click(role(:tab, "The solver’s notes"))
  tab.hover(css(".notes li:nth-child(3)"))
  expect tab.texts(css(".answer")) == ["Eelpout"]
  match swap {
    :watch_again => tab.press_in("Watch again", "enter")
    :other_list => tab.press_in(role(:tab, "The solver’s notes"), "left")
    :other_dinner => tab.forward()
  }

  expect notes(tab).is_empty()
  tab.hover(css("h1"))
  if swap == :other_dinner { tab.back() }
  expect tab.count(css(".answer, .named")) == 0
}
