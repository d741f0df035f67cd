// What the roaster is alerted to. There's room for a call and an alarm, side by side.
import ./app { App }
import ./countdown
import ./stall

pub data Alerts {
  // What to do about the targets that have been met.
  call: Text? = none,
  alarm: Alarm? = none,
}

// Silence holds the seconds since the last reading, and a stall holds the seconds until it comes.
pub type Alarm = silence(Int) | clock_jumped | stall(Size)

pub fn Alerts.of(app: App) -> Alerts {
  // A stopped logger's alarm comes first, since a forecast from old readings would mislead.
  batch = app.batch
  silence = batch.silence().map(seconds => Alarm.silence(seconds))
  if not batch.is_roasting() { return Alerts { alarm: silence } }
  if batch.has_clock_jumped() { return Alerts { alarm: silence else Alarm.clock_jumped } }

  Alerts {
    call: countdown.call(app.finish(), app.targets, batch.length()),
    alarm: silence
      else stall.warning(batch.logged(), app.favorite).map(seconds => Alarm.stall(seconds)),
  }
}
