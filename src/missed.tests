import ./reading { Reading, Temperature }
import ./samples { marked, misread, quick, reading_at, straight, straight_favorite }

fn cracked(readings: [Reading] = quick(), second: Second = 420) -> Roast {
  marked(readings, first_crack: second)
}

test "yellowing is where the batch first reached the favorite's temperature, after the low point" {
  expect yellowing(cracked(), straight_favorite()) == 256
  expect yellowing(marked(quick(), tipped: 540), straight_favorite()) == 256
}

test "with no low point, the search starts at 0:00" {
  cold = List.filled_by(330, second => reading_at(second, 20.0 + 0.5 * F64(second)))
  expect yellowing(cracked(cold, 320), straight_favorite()) == 228
  expect yellowing(cracked(quick()[..50], 40), straight_favorite()) == 1
}

test "a batch that never fell that far yellows at its low point" {
  hot = quick().map(each => Reading { ..each, temperature: each.temperature + 50 })
  expect yellowing(cracked(hot), straight_favorite()) == 80
}

test "the favorite's temperature isn't rounded" {
  // Those are 134.4° and 133.6°, which are both shown as 134°.
  expect yellowing(cracked(), straight_favorite(yellowing: 302)) == 258
  expect yellowing(cracked(), straight_favorite(yellowing: 298)) == 255
}

test "a favorite that has no reading at its yellowing is as hot as its line, exactly" {
  sparse = straight().filter(each => each.second % 10 == 0)
  second = each(100..470)
  expect yellowing(cracked(straight(), 480), straight_favorite(second, sparse)) == second
}

test "one hot reading isn't enough, even if it gets through the filter" {
  var readings = quick()
  readings[254].temperature = 134
  expect cracked(readings).curve.readings.has(readings[254])
  expect yellowing(cracked(readings), straight_favorite()) == 256
}

test "no wild reading or dropout makes yellowing any earlier" (place: u8, heat: Temperature) {
  at = Int(place) % 250
  var wild = quick()
  wild[at].temperature = heat
  expect yellowing(cracked(wild), straight_favorite()) == 256

  first = 1 + at % 240
  dropout = misread(quick(), first, first + each(1, 10), [each(0, 999)])
  expect yellowing(cracked(dropout), straight_favorite()) == 256
}

test "yellowing may be in the same second as first crack, but no later" {
  expect yellowing(cracked(second: 256), straight_favorite()) == 256
  expect yellowing(cracked(second: 255), straight_favorite()) fails NoGuess.after_crack
}

test "there's no guess without a temperature to go by" {
  expect yellowing(cracked(), none) fails NoGuess.no_favorite
  expect yellowing(cracked(), straight_favorite(yellowing: none)) fails NoGuess.no_yellowing
  expect yellowing(
    cracked(),
    straight_favorite(readings: straight()[310..]),
  ) fails NoGuess.no_temperature
}

test "there's no guess unless two readings were hot enough before the beans were out" {
  expect yellowing(cracked([]), straight_favorite()) fails NoGuess.not_reached
  expect yellowing(cracked(quick()[..250], 240), straight_favorite()) fails NoGuess.not_reached
  expect yellowing(marked(quick(), tipped: 256), straight_favorite()) fails NoGuess.not_reached
  expect yellowing(marked(quick(), tipped: 257), straight_favorite()) == 256
}
