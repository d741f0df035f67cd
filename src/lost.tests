import ./samples { quick }

test "a saved roast is taken to lack a reading in each gap of two seconds, if it has up to five" {
  lost = [110, 120, 130, 140, 150, 160][..each(0, 1, 5, 6)]
  curve = Curve.of_log(quick()[100..200].filter(each => not lost.has(each.second)))
  expect presumed_lost(curve) == if lost.size <= 5 { Set.of(lost) } else { Set() }
}
