// Each dinner has an address, such as ?dinner=lunch-42, so Back and shared links both work.
import router

import ../rules/dinner { Dinner, Meal, highest_number }
import ./saved

pub live named_dinner = Dinner.from_code(router.query("dinner") else "")

// Without one in the address, the page goes on from the last visit.
pub fn first_dinner() -> Dinner {
  @named_dinner else saved.diary.sittings.last()?.dinner else fresh_dinner(:lunch)
}

pub fn fresh_dinner(meal: Meal) -> Dinner {
  Dinner { meal, number: 1 + Random.below(highest_number) }
}

pub fn go_to(dinner: Dinner) { router.push("?dinner={dinner.code()}") }

pub fn correct_to(dinner: Dinner) { router.replace("?dinner={dinner.code()}") }
