import ./batch { Batch }

test "a log's second batch doesn't come all at once" {
  lines = "0,200\n10,170\n20,150\n30,135\n40,120\n50,110\n"
  var replay = Replay.new("{lines}{lines}", 1)
  expect replay.play(51s).readings.last() is some(last) and last.second <= 10
}

type Minutes = Int where 2 <= it <= 12
type Lengths = List<Minutes> where 1 <= it.size <= 3

test "every batch of a log is played at its own pace, to near its end" (lengths: Lengths) {
  interval = each(1, 5, 10)
  lines = lengths.flat_map(
    minutes => List.filled_by(minutes * 60 / interval + 1, i => "{i * interval},150\n")
  )
  var replay = Replay.new(lines.join(""), 1)
  var batch = Batch.new()
  var reached = List.filled(lengths.size, 0)
  for second in 0..=60 * lengths.sum() {
    batch.tick(1s * second)
    batch.add_lines(replay.play(1s * second))
    edit so_far = reached[batch.number - 1]
    expect batch.length() <= so_far + 2 * interval + 1
    so_far = batch.length()
  }

  for i, minutes in lengths { expect reached[i] >= minutes * 60 - interval - 1 }
}
