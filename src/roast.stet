// What's known of one roast, whether it's under way or finished, and how it's saved.
import json { Json }
import ./curve { Curve }
import ./low_point
import ./marks { Marks, Tap, in_order }
import ./reading { Reading, Second }

pub type Roast {
  pub readonly curve: Curve,
  pub readonly low_point: Second?,
  pub readonly marks: Marks,
}
  // The low point comes before everything that's marked.
  claim in_order(@low_point, @marks.yellowing)
    and in_order(@low_point, @marks.first_crack)
    and in_order(@low_point, @marks.tipped)

// What the probe says once the beans are out isn't part of the roast, and a dip after a tap isn't
// the early low point.
pub fn Roast.new(take curve: Curve, marks: Marks) -> Roast {
  claim result.marks == marks

  if marks.tipped is some(end) { curve.end_at(end) }
  found = low_point.find(curve.readings)
  Roast { curve, low_point: if in_order(found, marks.earliest()) { found } else { none }, marks }
}

// The roast without the marks that are later than this second.
pub fn Roast.as_marked_by(self, second: Int) -> Roast {
  var marks = copy @marks
  for tap in Tap.all {
    if marks.get(tap) is some(marked) and marked > second { marks.clear(tap) }
  }

  Roast.new(@curve, marks)
}

// This is the low point. A log that starts with a cold probe has none, and then it's the first
// mark.
pub fn Roast.climb_start(self) -> Second? { @low_point else @marks.earliest() }

// Returns the readings since then.
pub fn Roast.climb(self) -> [Reading] {
  claim result == @curve.readings.filter(each => @is_climbing_at(each.second))

  start = @climb_start() else return @curve.readings[..0]
  @curve.between(start, Int.max_value())
}

pub spec fn Roast.is_climbing_at(self, second: Int) -> Bool {
  (@low_point else @marks.yellowing else @marks.first_crack else @marks.tipped) is some(start)
    and second >= start
}

// The low point is left out, since it follows from the curve.
data Saved { marks: Marks, curve: Curve }
Saved is Json { is_saved = true }

pub fn Roast.to_json(self) -> Text { json.encode(Saved { marks: @marks, curve: @curve }) }

pub fn Roast.from_json(bytes: [u8]) -> Roast {
  saved = json.decode_saved<Saved>(bytes)
  Roast.new(saved.curve, saved.marks)
}
