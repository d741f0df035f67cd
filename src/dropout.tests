import ./reading { Second }
import ./samples { healthy, logged, misread, readings_of, straight }

// The temperatures that are used, of a log with a reading every second.
fn used(temperatures: [Int]) -> List<Int> {
  sift(readings_of(temperatures)).good.map(each => each.temperature.to_int(:half_even))
}

fn held(temperature: Int, seconds: Size) -> List<Int> { List.filled(seconds, temperature) }

test "a dropout lasts ten seconds at most" {
  interval = each(1, 2, 5, 10)
  most = 10 / interval + 1
  sound = logged(healthy, interval: interval)
  (first, heat) = (sound[30].second, each(0, 999))
  expect sift(misread(sound, first, first + 10, [heat])).good == sound[..30] + sound[30 + most..]

  longer = misread(sound, first, first + 10 + interval, [heat])
  expect sift(longer).good == longer
}

test "a dropout is over 30 degrees from the good readings on both sides" {
  expect used([150, 150, each(186, 119), 186, 155]) == [150, 150, 155]
  near = [150, 150, each(185, 120), 186, 155, 155]
  expect used(near).has(near[2])
}

test "readings that may yet be a dropout are held back" {
  sifted = sift(readings_of([150, 151] + held(999, each(1..=12))))
  expect sifted.good.size == 2 and sifted.settled == 2
  expect used([150, 151] + held(999, 13)).size == 15
}

test "one good reading is enough to part two dropouts" {
  expect used([150] + held(0, 11) + [152] + held(0, 11) + [154]) == [150, 152, 154]
  expect used([220, 216, 0, 0, 0, 190, 221, 186]) == [220, 216, 190, 186]
}

test "a dropout may fade away" {
  fading = List.filled_by(11, i => 999 - 80 * i)
  expect used([150] + fading.first_items(each(0..=11))) == [150]
  expect used([150] + fading + [152]) == [150, 152]
}

test "a hot dropout and a cold one may come back to back" {
  expect used([150] + held(999, 8) + held(0, 8) + [153]) == [150, 153]
}

test "two dropouts don't back each other while the beans fall fast" {
  out = held(each(255, 999), 3)
  expect used([220] + out + [175, 172] + out + held(160, 13)) == [220, 175, 172] + held(160, 13)
  expect used([220, 251, 182, 282, 251] + held(143, 13)) == [220, 182] + held(143, 13)
}

test "a dropout may end in a real jump, either way" {
  (out, level) = each((999, 200), (0, 200), (110, 230), (190, 60))
  expect used([150] + held(out, 3) + held(level, 14)) == [150] + held(level, 14)
}

test "a real jump isn't lost to a dropout just after it" {
  dropout = each(held(0, 11), held(999, 2), held(115, 2), List.filled_by(5, i => i % 2 * 999))
  expect used([150] + held(200, 3) + dropout + held(200, 13)) == [150] + held(200, 16)
}

test "a slow log's first fall isn't lost to a dropout in it" {
  sound = logged(healthy, interval: each(10, 20, 30))
  at = each(1..5)
  expect sift(misread(sound, sound[at].second, sound[at].second, [999])).good
    == sound[..at] + sound[at + 1..]
}

test "the reading after a small wild one isn't held back for being far from it" {
  expect used([150, 150, 150, 120, 151]) == [150, 150, 150, 120, 151]
}

test "one wild time doesn't get a dropout believed, even for a moment" (time: Second) {
  var log = misread(straight()[390..420], 395, 405, [999])
  log[each(3..19)].second = each(time, 0, 9999)
  for size in 0..=log.size {
    expect sift(log[..size]).good.all(each => each.temperature < 999)
  }
}

test "a probe that flaps between two wrong values doesn't hold the screen for good" {
  flapping = List.filled_by(30, i => i % 2 * 999)
  expect sift(readings_of([150] + flapping)).settled >= 29
}
