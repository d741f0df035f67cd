// Finds the early low point, where the probe stops falling and starts to rise with the beans.
import ./reading { Degrees, Reading, Second }

const least_fall: Degrees = 10
const least_rise: Degrees = 2

// Returns the time of the low point, once the readings have fallen to it and risen again. Each of
// those three levels takes two readings in a row. A flat bottom is timed at its middle.
pub fn find(readings: [Reading]) -> Second? {
  // **No one reading makes a low point.** Whichever is left out, the others still fall and rise.
  claim if result is not none { dips_without_any_one(readings) }

  // Each of these is the position of a pair's first reading.
  var peak: Size = 0, bottom: Bottom? = none
  for pair in 0..max(readings.size - 1, 0) {
    invariant peak <= pair
    invariant if bottom is some(low) {
      low.peak < low.first <= low.last < pair
        and cooler(readings, low.peak) >= hotter(readings, low.first) + least_fall
    }

    if edit bottom is some(low) {
      level = hotter(readings, low.first)
      if cooler(readings, pair) >= level + least_rise {
        // Each level has two readings, so one of them is left whichever is taken out.
        prove every omitted in 0..readings.size { dips_without(readings, omitted) } by {
          prove dips(
            readings,
            other_than(omitted, low.peak),
            other_than(omitted, low.first),
            other_than(omitted, pair),
          )
        }

        return (readings[low.first].second + readings[low.last + 1].second) / 2
      }

      if hotter(readings, pair) == level { low.last = pair }
      if hotter(readings, pair) >= level { continue }
    }

    if cooler(readings, peak) >= hotter(readings, pair) + least_fall {
      bottom = Bottom { peak, first: pair, last: pair }
    }

    if cooler(readings, pair) > cooler(readings, peak) { peak = pair }
  }

  none
}

// The first and last pairs at the lowest level so far, and the pair that they fell from.
data Bottom { peak: Size, first: Size, last: Size }

fn cooler(readings: [Reading], pair: Size) -> Degrees {
  min(readings[pair].temperature, readings[pair + 1].temperature)
}

fn hotter(readings: [Reading], pair: Size) -> Degrees {
  max(readings[pair].temperature, readings[pair + 1].temperature)
}

spec fn dips(readings: [Reading], high: Int, low: Int, risen: Int) -> Bool {
  0 <= high < low < risen < readings.size
    and readings[high].temperature >= readings[low].temperature + 10
    and readings[risen].temperature >= readings[low].temperature + 2
}

pub spec fn dips_without_any_one(readings: [Reading]) -> Bool {
  readings.size > 0 and every omitted in 0..readings.size { dips_without(readings, omitted) }
}

spec fn dips_without(readings: [Reading], omitted: Int) -> Bool {
  any high in 0..readings.size {
    any low in 0..readings.size {
      any risen in 0..readings.size {
        high != omitted and low != omitted and risen != omitted and dips(readings, high, low, risen)
      }
    }
  }
}

// Picks a reading of a pair that isn't the one left out.
spec fn other_than(omitted: Int, pair: Int) -> Int {
  if omitted == pair { pair + 1 } else { pair }
}
