// What's known of one roast, whether it's under way or finished.
import ./curve { Curve }
import ./marks { Marks }
import ./reading { Second }

pub data Roast { curve: Curve, low_point: Second?, marks: Marks }

pub fn Roast.empty() -> Roast {
  Roast { curve: Curve.empty(), low_point: none, marks: Marks.new() }
}
