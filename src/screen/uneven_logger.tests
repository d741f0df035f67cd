// A logger's uneven pace neither holds a stall warning back nor brings one on.
import ../favorite { Favorite }
import ../log
import ../roast { Roast }
import ../samples { at_pace, fading_heat, marked, misread, steady_heat }
import ./bench { Bench }

// A steady roast, as it's read back from its file.
fn steady_favorite(tenths: Int, is_coarse: Bool = false) -> Favorite {
  roast = marked(at_pace(seconds => steady_heat(seconds), [tenths], is_coarse), 300, 600, 720)
  Favorite.of(Roast.from_json(roast.to_json()))
}

test "a logger that doesn't keep to whole seconds gets its stall warnings" {
  (tenths, is_coarse) = each((12, false), (15, false), (15, true))
  var bench = Bench.new(at_pace(fading_heat, [tenths], is_coarse))
  expect bench.first_shows("STALL", 440, 580) is not none
  expect bench.first_shows("STALLED", 581, 625) is not none
}

test "a favorite from an uneven logger doesn't hold up the stall warnings" {
  (ours, theirs) = each((10, 15), (11, 11))
  var bench = Bench.new(at_pace(fading_heat, [ours]), steady_favorite(theirs))
  _ = bench.at(300, "y")
  expect bench.first_shows("STALL", 440, 580) is not none
}

test "an uneven logger's steady roast gets no stall warning" {
  is_coarse = each(false, true)
  readings = at_pace(seconds => steady_heat(seconds), [each(12, 15)], is_coarse)
  favorite = each(none, steady_favorite(15, is_coarse))
  var bench = Bench.new(readings, favorite)
  bench.run_calmly(0, 300)
  if favorite is not none { _ = bench.at(300, "y") }
  bench.run_calmly(301, 600)
}

test "an uneven logger's stall is announced though wild readings keep coming" {
  var readings = at_pace(fading_heat, [15], true)
  for second in 300..=720 by 30 { readings = misread(readings, second, second, [999]) }
  var bench = Bench.new(readings)
  expect bench.first_shows("STALL", 440, 690) is not none
}

test "neither a dropout nor a wild reading brings a warning to an uneven logger's slow roast" {
  sound = at_pace(seconds => steady_heat(seconds, 3.0), [15], true, 0.0)
  var bench = Bench.new(each(sound, misread(sound, 168, 178, [0]), misread(sound, 180, 180, [999])))
  bench.run_calmly(0, 300)
}

// Without its line for 3:00, this roast is warned of a stall.
test "a wild or unreadable line brings no warning, though its gap could pass for the logger's pace" {
  (bad, tenths) = (each("180,999", "180,9999", "180,ERR", "9000,93"), each(10, 12))
  var bench = Bench.new([]), reader = log.Reader.new(false)
  for line in at_pace(seconds => steady_heat(seconds, 2.3), [tenths], true, 0.0) {
    if line.second > 260 { break }
    text = if line.second == 180 { Text(bad) } else { "{line.second},{line.temperature}" }
    bench.app.add_lines(reader.parse(text))
    expect not bench.at(line.second).contains("STALL")
  }
}
