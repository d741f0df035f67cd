import ./samples {
  finished, healthy, is_near, logged, marked, misread, reading_at, saved_unfiltered,
}

test "a favorite ends on its hottest reading, though the tap was late" {
  cooling = [
    reading_at(596, 200.0),
    reading_at(598, 190.0),
    reading_at(600, 180.0),
    reading_at(602, 170.0),
  ]
  favorite = Favorite.of(finished(logged(healthy)[..595] + cooling))
  expect favorite.peak.second == 594 and favorite.length == 600
  expect is_near(favorite.rate_at(600), 6.1, margin: 0.1)
}

test "a favorite has to have an end" {
  expect Favorite.of(marked(logged(healthy), 270, 480)) fails Unfit.unfinished
  expect Favorite.of(finished(logged(healthy)[..500])) fails Unfit.no_ending
}

test "a guide gives the favorite's figures at the matching place" {
  favorite = Favorite.of(finished(logged(healthy)))
  guide = favorite.guide(marked(logged(healthy)[..301], yellowing: 300), 300)
  expect is_near(guide.temperature_at(300), 152.1, margin: 0.1)
  expect guide.rate_at(300) == favorite.rate_at(270)
  expect guide.temperature_at(631) is none and guide.rate_at(631) is none
}

type Dropout = List<Bool> where 1 <= it.size <= 11

test "a favorite is the same as if its dropout had never been saved" (place: u16, is_hot: Dropout) {
  sound = logged(healthy)
  first = 1 + Int(place) % 570
  spoiled =
    misread(sound, first, first + is_hot.size - 1, is_hot.map(hot => if hot { 999 } else { 0 }))
  expect Favorite.of(saved_unfiltered(spoiled)).roast
    == saved_unfiltered(sound[..first] + sound[first + is_hot.size..])
}

test "a favorite keeps a jump at its end, which nothing shows to be a dropout" {
  saved = saved_unfiltered(misread(logged(healthy), 597, 600, [100]))
  expect Favorite.of(saved).roast == saved
}
