// A run of a log's lines. A line with no reading on it is skipped.
import ./reading { Reading }

pub type Lines {
  // As they were logged, wild or not.
  pub readonly readings: List<Reading>,
  // For each reading, whether the line before it was skipped.
  pub readonly follows_skip: List<Bool>,
  pub readonly skipped: Size = 0,
}
  claim @follows_skip.size == @readings.size

pub fn Lines.new(take readings: List<Reading> = []) -> Lines {
  Lines { follows_skip: List.filled(readings.size, false), readings }
}

pub fn Lines.is_empty(self) -> Bool { @readings.is_empty() and @skipped == 0 }

pub fn Lines.push(edit self, reading: Reading, follows_skip: Bool) {
  @readings.push(reading)
  @follows_skip.push(follows_skip)
}

pub fn Lines.count_skipped(edit self, count: Size) { @skipped += count }

// The skipped lines are still counted.
pub fn Lines.forget_first(edit self, count: Size) {
  require count <= @readings.size

  @readings.remove_range(0, count)
  @follows_skip.remove_range(0, count)
}
