// The sizes of dinner, and how one is dealt.
import json { Json }
import random

import ./nesting { Fish, Nesting, swallower }

pub table Meal | title: Str | victims: Size {
  snack        | "Snack"    | 4
  lunch        | "Lunch"    | 6
  supper       | "Supper"   | 9
  banquet      | "Banquet"  | 12
}

pub const highest_number = 999_999
pub type DinnerNumber = Int where 1 <= it <= highest_number

// The same meal and number always give the same nesting, so a dinner can be saved or shared.
pub data Dinner { meal: Meal, number: DinnerNumber }

pub Dinner is Json
pub Meal is Json

pub fn Dinner.code(self) -> Text { "{@meal.name}-{@number}" }

pub fn Dinner.from_code(code: Str) -> Dinner? {
  (meal, some(number)) = code.cut('-') else return none
  Dinner { meal: try Meal.from_name(meal), number: try DinnerNumber.of(try number.to_int()) }
}

// Every nesting in which at least a third of the victims have eaten is equally likely. So neither a
// fish's size nor its name is any guide.
pub fn Dinner.deal(self) -> Nesting {
  claim result.is_complete() and result.size() == @meal.victims + 1
  claim 3 * eater_count(result) >= @meal.victims

  var rng = random.stream(@number, Int(@meal))
  loop {
    dealt = any_nesting(@meal.victims + 1, edit rng)
    if 3 * eater_count(dealt) >= @meal.victims { return dealt }
  }
}

fn eater_count(dealt: Nesting) -> Size {
  dealt.everyone().count(fish => fish != swallower and dealt.hosts.has(fish))
}

// This is Aldous and Broder's walk, which favors no nesting. It wanders from fish to fish, and puts
// each one that it meets for the first time inside the one that it has just left.
fn any_nesting(size: Size, edit rng: random.Rng) -> Nesting {
  require size > 0
  claim result.is_complete() and result.size() == size

  var dealt = Nesting(size), previous = swallower
  while not dealt.is_complete() {
    fish = Fish(rng.below(size))
    if fish != swallower and dealt.hosts[fish] is none { dealt.move(fish, previous) }
    previous = fish
  }

  dealt
}
