// A logger that has stopped is reported.
import ../log
import ../samples { at_time, day, healthy, logged }
import ./bench { Bench, all_day }

test "a logger that has stopped is reported" {
  var bench = Bench.new(copy logged(healthy)[..201])
  expect bench.at(240).contains("No readings for 0:40")
}

test "one reading that's off the scale doesn't make a slow logger look stopped" {
  var bench = Bench.new(logged(healthy, interval: 20).filter(each => each.second != 200))
  _ = bench.at(200)
  bench.app.add_lines(log.parse("200,32767\n"))
  expect not bench.at(215).contains("No readings")
}

test "a logger that stops between batches is reported" {
  var bench = all_day(copy day()[..901])
  if each(false, true) { _ = bench.roast_from(at_time(9, 2, 0)) }
  expect not bench.at(at_time(9, 15, 29)).contains("No readings")
  expect bench.at(at_time(9, 15, 40)).lines()[1].trim() == "No readings for 0:40  Probe 210.0°"
}
