// What the screen's first row says.
import ./app { App }
import ./batch { Batch }
import ./middle { middle_temperature }
import ./reading { Second, Temperature }

pub type Headline = waiting_for_beans | waiting_for_readings | figures(Figures)

// The rates are in degrees a minute. The favorite's figures are from the place that matches the
// batch's latest trusted reading.
pub data Figures {
  length: Second,
  stage: Text,
  temperature: Temperature?,
  rate: F64?,
  favorite_temperature: F64? = none,
  favorite_rate: F64? = none,
}

pub fn Headline.of(app: App) -> Headline {
  if app.batch.is_waiting() { return :waiting_for_beans }

  var figures = from_curve(app)
  if app.batch.has_clock_jumped() {
    // Bad times can freeze the curve, so this goes by the probe, and no rate can be believed.
    figures.temperature = middle_temperature(app.batch.logbook.lines.readings)
    figures.rate = none
    figures.favorite_rate = none
  }

  if figures.temperature is none and not app.batch.is_all_day { return :waiting_for_readings }
  :figures(figures)
}

fn from_curve(app: App) -> Figures {
  batch = app.batch
  latest = batch.roast.curve.readings.last()
  var figures = Figures {
    length: batch.length(),
    stage: stage(batch),
    // Just after b, the batch has no trusted reading of its own.
    temperature: latest?.temperature else batch.probe(),
    rate: batch.roast.curve.latest_rate(),
  }

  if latest is some(reading) and app.guide() is some(guide) {
    figures.favorite_temperature = guide.temperature_at(reading.second)
    figures.favorite_rate = guide.rate_at(reading.second)
  }

  figures
}

fn stage(batch: Batch) -> Str {
  match batch.roast.marks.furthest() {
    none => "Drying"
    some(:yellowing) => "Browning"
    some(:first_crack) => "Final phase"
    some(:tipped) => "Finished"
  }
}
