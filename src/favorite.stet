// The saved roast that each batch is compared with.
import ./alignment { Alignment }
import ./lost { LoggedRoast, presumed_lost, shows_its_pace }
import ./marks { Phases }
import ./reading { Reading, Second }
import ./roast { Roast }

// A roast's peak is looked for in this many seconds before it was tipped out.
const ending_length = 30

pub type Favorite {
  pub readonly roast: Roast,
  pub readonly length: Second,
  // The reading that the roast ended on. The probe falls fast once the beans are out, and the tap
  // may have come a little after that, so this is the hottest of its ending.
  pub readonly peak: Reading,
  lost: Set<Int>,
}
  claim @roast.marks.tipped == some(@length)
  claim if shows_its_pace(@roast.curve) { @lost.is_empty() }

pub table Unfit | message: LogLine {
  unfinished    | "it was never tipped out"
  no_ending     | "it has no readings from its last half minute"
}

pub Unfit is Shown {
  fn text(self) -> LogLine { @message }
}

pub fn Favorite.of(saved: Roast) -> Favorite {
  // An older file may have dropouts in it.
  roast = Roast.new(saved.curve.without_dropouts(), saved.marks)
  length = roast.marks.tipped else fail Unfit.unfinished
  ending = roast.curve.between(length - ending_length, length)
  peak = ending.max_by(each => (each.temperature, each.second)) else fail Unfit.no_ending
  Favorite { length, peak, lost: presumed_lost(roast.curve), roast }
}

pub fn Favorite.logged(self) -> LoggedRoast { LoggedRoast { roast: @roast, lost: @lost } }

pub fn Favorite.phases(self) -> Phases {
  claim result.drying + result.browning + result.final == @length

  @roast.marks.phases(@length)
}

// Returns the rate of rise, which is taken to stay as it was at the peak from then on.
pub fn Favorite.rate_at(self, second: Int) -> F64? {
  @roast.curve.trend_at(min(second, @peak.second))?.rate
}

// The favorite, lined up with one batch.
pub data Guide { favorite: read Favorite, alignment: Alignment }

pub fn Favorite.guide(self, batch: Roast, now: Second) -> Guide {
  Guide { favorite: self, alignment: Alignment.of(batch, @roast, now) }
}

// Returns the favorite's temperature at the place that matches this time in the batch.
pub fn Guide.temperature_at(self, second: Second) -> F64? {
  @favorite.roast.curve.temperature_at(try Second.of(@alignment.place(second)))
}

// The same for its rate of rise. Both are none beyond the favorite's end.
pub fn Guide.rate_at(self, second: Second) -> F64? {
  place = @alignment.place(second)
  if place > @favorite.length { none } else { @favorite.rate_at(place) }
}
