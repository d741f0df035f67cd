// Guesses when the beans turned yellow, if that wasn't marked, from how hot the favorite's were.
import ./favorite { Favorite }
import ./marks { in_order }
import ./reached { first_reached, is_first_reached }
import ./reading { Reading, Second, Temperature }
import ./roast { Roast }

pub table NoGuess | message: Str {
  no_favorite     | "Yellowing can't be put in without a favorite."
  no_yellowing    | "Yellowing can't be put in, since the favorite has no yellowing."
  no_temperature  | "The favorite has no temperature at its yellowing, so it can't be put in."
  not_reached     | "The batch hasn't reached the favorite's yellowing temperature."
  after_crack     | "The batch reached the favorite's yellowing temperature only after first crack."
}

// Returns the second at which the batch first reached the favorite's yellowing temperature.
pub fn yellowing(batch: Roast, favorite: Favorite?) -> Second {
  // **One reading never makes a yellowing.** It takes two in a row, and it's the first such pair.
  claim if succeeds { is_guess(batch, favorite, result) }

  // There's always a guess if such a pair comes by first crack.
  claim if fails {
    every each in batch.curve.readings { not is_guess(batch, favorite, each.second) }
  }

  usual = (favorite else fail NoGuess.no_favorite).roast
  marked = usual.marks.yellowing else fail NoGuess.no_yellowing
  heat = usual.curve.least_as_hot_as_at(marked) else fail NoGuess.no_temperature

  // This isn't `batch.climb()`, which starts at the first mark if there's no low point.
  rise = batch.curve.between(batch.low_point else 0, Int.max_value())
  second = first_reached(rise, heat) else fail NoGuess.not_reached
  if not in_order(second, batch.marks.first_crack) { fail NoGuess.after_crack }
  second
}

pub spec fn is_guess(batch: Roast, favorite: Favorite?, second: Int) -> Bool {
  rise = batch.curve.readings.filter(each => each.second >= (batch.low_point else 0))
  favorite is some(usual)
    and usual.roast.marks.yellowing is some(marked)
    and usual.roast.curve.least_as_hot_as_at(marked) is some(heat)
    and is_first_reached(rise, heat, second)
    and second <= (batch.marks.first_crack else second)
}
