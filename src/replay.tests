test "a log's second batch doesn't come all at once" {
  batch = "0,200\n10,170\n20,150\n30,135\n40,120\n50,110\n"
  var replay = Replay.new("{batch}{batch}", 1)
  expect replay.play(51s).readings.last() is some(last) and last.second <= 10
}
