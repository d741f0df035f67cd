import ./reading { Degrees, Reading, Second, Temperature }
import ./samples { finished, healthy, logged }
import ./stall

// The healthy roast has its low point at 1:20, passes 208° just before 9:54, and never stalls. It's
// tapped at 4:30 and 8:00.
fn follow_with_one_odd_reading(interval: Int, odd_second: Int, odd: Reading) {
  favorite = Favorite.of(finished(logged(healthy, interval: 10)))
  var app = App.new(favorite, Targets { temperature: 208 })
  for sound in logged(healthy, interval: interval) {
    now = sound.second
    if now > odd_second + 70 { return }

    app.batch.tick(1s * now)
    app.add_lines(log.Lines { readings: [if now == odd_second { odd } else { sound }] })
    if now == 270 { app.tap(:yellowing) }
    if now == 480 { app.tap(:first_crack) }
    if now < odd_second { continue }

    roast = app.batch.roast
    expect app.batch.number == 1 and (not app.batch.has_started() or app.batch.length() == now)
    expect roast.marks.yellowing == if now >= 270 { some(270) } else { none }
    expect roast.marks.first_crack == if now >= 480 { some(480) } else { none }
    expect roast.low_point is none or now > 90
    expect not app.finish().by_temperature.has_come(now) or now >= 594
    expect stall.warning(roast, app.guide()) is none and not stall.is_too_sparse(roast)
  }
}

test "one reading, whatever its time and temperature, triggers no milestone or warning" (
  place: u8,
  second: Second,
  temperature: Temperature,
) {
  interval = each(1, 5, 10)
  sound = logged(healthy, interval: interval)[Int(place) * (620 / interval) / 256]
  odd = each(
    Reading { second, temperature },
    Reading { ..sound, temperature },
    Reading { ..sound, second },
  )
  follow_with_one_odd_reading(interval, sound.second, odd)
}

test "nor does one that's close enough to get through the filter" {
  interval = each(5, 10)
  sound = logged(healthy, interval: interval)[each(0..620 / interval)]
  for slip in [-20, -10, -9, -5, -1, 0, 1, 5, 9, 10, 11, 15, 19, 20, 21, 30] {
    for error in [-30, -3, -2, -1, 0, 1, 2, 3, 5, 30] {
      odd = Reading {
        second: max(sound.second + slip, 0),
        temperature: sound.temperature + Degrees(error),
      }

      follow_with_one_odd_reading(interval, sound.second, odd)
    }
  }
}

test "a reading that takes the next one's time doesn't make the log look too slow" {
  sound = logged(healthy, interval: 10)[7]
  follow_with_one_odd_reading(10, 70, Reading { second: 80, temperature: sound.temperature + 2 })
}
