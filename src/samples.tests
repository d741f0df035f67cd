// Made-up roasts for the tests.
import random
import ./curve { Curve }
import ./favorite { Favorite }
import ./log { parse }
import ./marks { Marks }
import ./reading { Degrees, Reading, Second, Temperature, as_float }
import ./roast { Roast }

// Pairs of a second and the rate of rise at that second, in degrees a minute.
pub type Shape = List<(Int, F64)>

// This falls from 220° to its low point at 1:20, and then rises more and more slowly.
pub const healthy: Shape = [
  (0, -260.0),
  (25, -110.0),
  (55, -30.0),
  (80, 0.0),
  (120, 20.0),
  (270, 15.0),
  (480, 9.0),
  (600, 5.5),
  (720, 4.0),
]

// The same until 7:30, when the heat fails. It has stopped rising by 9:00.
pub const stalling: Shape = healthy[..6] + [(450, 9.9), (543, 0.0), (720, 0.0)]

pub fn reading_at(second: Int, temperature: F64) -> Reading {
  degrees = Degrees.from_float(temperature, :half_even) else panic("it isn't a number")
  Reading { second, temperature: Temperature.of(degrees) else panic("it's out of range") }
}

// One reading a second, from 0.
pub fn readings_of(temperatures: [Int]) -> List<Reading> {
  List.filled_by(temperatures.size, second => reading_at(second, F64(temperatures[second])))
}

// Logs a roast of this shape, with readings that are off by up to `noise` degrees.
pub fn logged(shape: Shape, interval: Int = 1, noise: F64 = 0.0, seed: u64 = 0) -> List<Reading> {
  var readings = List<Reading>(), temperature = 220.0, rng = random.new(seed)
  for part in 1..shape.size {
    (start, first_rate) = shape[part - 1]
    (end, last_rate) = shape[part]
    for second in start..end {
      if second % interval == 0 {
        readings.push(reading_at(second, temperature + noise * (2.0 * rng.float() - 1.0)))
      }

      share = (F64(second - start) + 0.5) / F64(end - start)
      temperature += (first_rate + share * (last_rate - first_rate)) / 60.0
    }
  }

  readings
}

// How hot the beans are after this many seconds. They fall by 1.5° a second from 210° to 90° at
// 1:20, and then rise by this many degrees a minute.
pub fn steady_heat(seconds: F64, rate: F64 = 10.0) -> F64 {
  max(210.0 - 1.5 * seconds, 90.0 + rate * (seconds - 80.0) / 60.0)
}

// Logs 11 minutes of `steady_heat`.
pub fn rising_at(rate: F64, interval: Int = 1) -> List<Reading> {
  List.filled_by(
    660 / interval + 1,
    i => reading_at(i * interval, steady_heat(F64(i * interval), rate)),
  )
}

// This reaches 134° at 5:00, and 200° at 10:30.
pub fn straight() -> List<Reading> { rising_at(12.0) }

// This reaches 134° at 4:16.
pub fn quick() -> List<Reading> { rising_at(15.0) }

// The beans rise 15° a minute until 6:40, and then by this many.
pub fn easing_to(rate: F64) -> List<Reading> {
  quick().map(each => if each.second <= 400 {
    each
  } else {
    reading_at(each.second, 170.0 + rate * F64(each.second - 400) / 60.0)
  })
}

// These slow down from 7:20. Their rate is a degree a minute at 10:02, and they stop at 10:20.
pub fn fading_heat(seconds: F64) -> F64 {
  since = min(seconds - 440.0, 180.0)
  if since <= 0.0 { steady_heat(seconds) } else { 150.0 + (since - since * since / 360.0) / 6.0 }
}

// Logs twelve minutes with these gaps, in tenths of a second, over and over. The readings are in
// turn exact, too hot and too cold by `noise`, and are written to a tenth or in whole degrees.
pub fn at_pace(
  heat: fn(F64) -> F64,
  tenths: [Int],
  is_coarse: Bool = false,
  noise: F64 = 0.2,
) -> List<Reading> {
  var lines = List<Text>(), time = 0
  while time <= 7200 {
    degrees = heat(F64(time) / 10.0) + [0.0, noise, -noise][lines.size % 3]
    shown = if is_coarse { degrees.floor() } else { degrees }
    lines.push("{time / 10}.{time % 10},{shown.to_fixed(1)}")
    time += tenths[lines.size % tenths.size]
  }

  parse(lines.join("\n")).readings
}

const sample_log_file: [u8] = embed "../samples/beans.csv"
const sample_favorite_file: [u8] = embed "../samples/favorite.json"

pub fn sample_log() -> List<Reading> { parse(sample_log_file).readings }

pub fn sample_favorite() -> Roast { Roast.from_json(sample_favorite_file) }

pub fn at_time(hours: Int, minutes: Int, seconds: Int) -> Int {
  3600 * hours + 60 * minutes + seconds
}

// A reading a second for 36 minutes, from 9:00:00 unless another start is given. The beans go in
// two minutes later, and again 18 minutes after that. Each batch goes as `straight` does, and the
// probe reads 210° in between.
pub fn day(first: Int = 9 * 3600) -> List<Reading> {
  List.filled_by(2160, i => {
    second = F64((i - 120).floor_mod(1080))
    reading_at(first + i, min(steady_heat(second, 12.0), 210.0))
  })
}

// Writes a time as hours, minutes and seconds, which start again at midnight.
pub fn time_of_day(second: Int) -> Text {
  "{second / 3600 % 24}:{(second / 60 % 60).zero_pad(2)}:{(second % 60).zero_pad(2)}"
}

pub fn log_by_time_of_day(readings: [Reading]) -> Text {
  readings.map(each => "{time_of_day(each.second)},{each.temperature}\n").join("")
}

// From the first second to the last, the probe reads these temperatures, over and over.
pub fn misread(
  take log: List<Reading>,
  first: Int,
  last: Int,
  temperatures: [Int],
) -> List<Reading> {
  var count = 0
  for edit each in log {
    if not (first <= each.second <= last) { continue }
    each = reading_at(each.second, F64(temperatures[count % temperatures.size]))
    count += 1
  }

  log
}

// Adds these seconds to the times of the readings from `first` up to `end`.
pub fn mistimed(
  take readings: List<Reading>,
  first: Size,
  end: Size,
  seconds: Int,
) -> List<Reading> {
  for edit each in readings[first..end] { each.second += seconds }
  readings
}

// As a probe with no decimals reads them. It rounds down, after adding the offset.
pub fn in_whole_degrees(readings: [Reading], offset: F64 = 0.0) -> List<Reading> {
  readings.map(each => reading_at(each.second, (as_float(each.temperature) + offset).floor()))
}

pub fn marked(
  readings: [Reading],
  yellowing: Second? = none,
  first_crack: Second? = none,
  tipped: Second? = none,
) -> Roast {
  var marks = Marks.new()
  if yellowing is some(second) { expect marks.mark(:yellowing, second) }
  if first_crack is some(second) { expect marks.mark(:first_crack, second) }
  if tipped is some(second) { expect marks.mark(:tipped, second) }
  Roast.new(Curve.of_log(readings), marks)
}

pub fn finished(readings: [Reading], tipped: Second = 600) -> Roast {
  marked(readings, 270, 480, tipped)
}

// This yellows at 5:00 and 134°, unless another time or other readings are given.
pub fn straight_favorite(yellowing: Second? = 300, readings: [Reading] = straight()) -> Favorite {
  Favorite.of(marked(readings, yellowing, 480, 640))
}

// A finished roast from a file that has all of these readings. Older files have their dropouts.
pub fn saved_unfiltered(readings: [Reading]) -> Roast {
  rows =
    readings.map(each => `{"second":` + "{each.second}" + `,"temperature":` + "{each.temperature}}")
  marks = `"marks":{"yellowing":270,"first_crack":480,"tipped":600}`
  Roast.from_json("\{{marks}," + `"curve":{"readings":[` + rows.join(",") + "]}}")
}

pub fn is_near(value: F64?, expected: F64, margin: F64 = 0.001) -> Bool {
  value is some(found) and (found - expected).abs() <= margin
}
