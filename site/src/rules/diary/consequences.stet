// What follows from the rules of `Diary.record`. Nothing here runs.
part of diary

fn Diary.after_recording(self, sitting: Sitting, move: Move?) -> Diary {
  var after = self
  after.record(sitting, move: move)
  after
}

// Once any tab has paid for a hint, that round can't raise a best to three stars.
pub proof fn a_hint_costs_the_third_star(before: Diary, sitting: Sitting, move: Move?) {
  claim if before.after_recording(sitting, move) returns after
      and after.sitting_for(sitting.dinner) is some(kept)
      and not kept.paid_hints.is_empty() {
    after.best(sitting.dinner.meal) <= max(before.best(sitting.dinner.meal), 2)
  }
}

// A look, at a dinner that's unplayed or is among the 40 already, stops no other from waiting.
pub proof fn a_look_loses_no_waiting_dinner(before: Diary, sitting: Sitting, move: Move?) {
  spec is_among_them = before.sitting_for(sitting.dinner)?.is_played() == true
    and before.sittings.count(it => it.is_played()) <= 40
  claim if before.after_recording(sitting, move) returns after
      and (is_among_them or after.sitting_for(sitting.dinner)?.is_played() == false) {
    every other in before.sittings {
      other.dinner == sitting.dinner or not other.is_waiting() or after.sittings.has(other)
    }
  }

  // Such a dinner takes no new place among the 40, so none is pushed out.
  spec others = before.sittings.filter(it => it.dinner != sitting.dinner and it.is_played())
  prove if is_among_them { others.size < 40 }
}
