import ./samples { finished, healthy, logged }

test "a roast is the same after it's saved and read back" (seed: u64) {
  roast = finished(logged(healthy, interval: 5, noise: 0.3, seed: seed))
  expect Roast.from_json(roast.to_json()) == roast
}

test "a file whose marks or readings are out of order is refused" {
  saved = finished(logged(healthy)).to_json()
  expect Roast.from_json(saved.replace(`"yellowing":270`, `"yellowing":500`)) fails json.Error {
    ..,
  }

  expect Roast.from_json(saved.replace(`"second":7,`, `"second":9,`)) fails json.Error { .. }
}
