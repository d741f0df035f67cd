import ./reading { Degrees }
import ./samples { finished, healthy, logged, marked }

// The favorite has its low point at 80, yellowing at 270 and first crack at 480.
fn aligned(now: Second, yellowing: Second? = none, first_crack: Second? = none) -> Alignment {
  batch = marked(logged(healthy)[..now], yellowing, first_crack)
  Alignment.of(batch, finished(logged(healthy)), now)
}

test "the favorite is stretched between milestones, and runs at its own pace after them" {
  alignment = aligned(560, yellowing: 300, first_crack: 540)
  expect [0, 80, 190, 300, 420, 540, 560].map(second => alignment.place(second))
    == [0, 80, 175, 270, 375, 480, 500]
  expect alignment.batch_time(600) == 660
}

test "a time in the favorite is stretched to match the batch, and put off while the favorite waits" {
  alignment = aligned(560, yellowing: 300, first_crack: 540)
  expect [0, 80, 175, 270, 375, 480].map(second => alignment.batch_time(second))
    == [0, 80, 190, 300, 420, 540]
  expect [250, 300, 400].map(now => aligned(now).batch_time(480)) == [480, 510, 480]
}

test "the favorite skips ahead to a milestone that comes early" {
  expect aligned(250).place(250) == 250
  expect aligned(250, yellowing: 250).place(250) == 270
}

test "the favorite waits at a milestone that's late" {
  expect aligned(300).place(300) == 270
  expect aligned(520, yellowing: 270).place(520) == 480
}

test "the favorite doesn't wait for a milestone that was missed" {
  expect aligned(400).place(400) == 400
  expect aligned(520, first_crack: 500).place(520) == 500
}

test "two milestones in one second go by the later" {
  expect aligned(400, yellowing: 400, first_crack: 400).place(400) == 480
}

test "the favorite never runs backward" (batch: Roast, favorite: Roast, now: Second, second: u16) {
  alignment = Alignment.of(batch, favorite, now)
  expect alignment.place(Int(second)) <= alignment.place(Int(second) + 1)
}

test "one odd reading moves the favorite no further than the readings around it do" {
  favorite = finished(logged(healthy, interval: 10), tipped: 700)
  interval = each(2, 10)
  sound = logged(healthy, interval: interval)
  yellowing: Second? = each(none, 270)
  for at in 280 / interval..sound.size - 6 {
    // Each of these is the place that one log gives for the odd reading's own time.
    second = sound[at].second
    before = Alignment.of(marked(sound[..at - 1], yellowing), favorite, second).place(second)
    after = Alignment.of(marked(sound[..at + 6], yellowing), favorite, second).place(second)
    for error in [-3, -2, -1, 1, 2, 3] {
      var log = copy sound[..at + 2]
      log[at].temperature += Degrees(error)
      expect before <= Alignment.of(marked(log, yellowing), favorite, second).place(second) <= after
    }
  }
}
