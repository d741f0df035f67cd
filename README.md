# Following the Coffee Roast
A full-screen terminal program for a small roaster. It follows a bean temperature log, plots the temperature and its rate of rise, and finds the early low point. You tap keys for yellowing and first crack. It lines a favorite roast up with those milestones, warns of a coming stall, and counts down to tipping the beans out.

## Try it
    stet build
    tmp/main samples/beans.csv --favorite samples/favorite.json --replay 10

That plays a made-up batch at ten times its speed. Press y at about 4:55 and c at about 8:30, watch it nearly stall, and press t when you like. A screen of 80 by 24 shows everything.

## Roast with it
    tmp/main beans.csv --temperature 210 --final-phase 20%
    tmp/main beans.csv --favorite roasts/batch-1.json

| Key | |
|-|-|
| b | Mark the beans going in, with `--all-day` |
| y, c, t | Mark yellowing, first crack, and tipping out. After c or t, y puts in a missed yellowing |
| Left, Right | Move the last mark, which is the one that you made most recently, a second earlier or later |
| u | Take the last mark back |
| q, Ctrl-C | Quit. If that would lose marks, it asks first, and then either key quits |

- **The log** is a file that your logger writes, with lines such as `95,187.2`, `1:35,187.2` or `0:01:35,187.2`: the time since the beans went in, and the bean temperature. Semicolons, tabs or spaces will do, and further columns are ignored. A reading every second or two is best, and they needn't come evenly. When the log starts again, so does the screen.
- **The targets** are a temperature and a final phase, which is the time from first crack, as `1:45` or as a share of the roast. They default to what the favorite did. Each has its own countdown.
- **The table** has each milestone's time and temperature. Tipping out has the last reading's, if that's at most 30 seconds earlier.
- **Each batch is saved** when it's tipped out, as roasts/batch-1.json and so on, or in the folder after `--save-in`. Any of them can be the favorite. If one can't be saved, the screen says so, and it's printed when you quit.

## If you miss yellowing
Press y after first crack or tipping out. Yellowing goes in at the second when the batch first reached the temperature that the favorite had at its own yellowing. Say that was 134°:

| At | Press | |
|-|-|-|
| 7:00 | c | Yellowing was missed, so all 7:00 counts as drying |
| 7:10 | y | "Yellowing at 4:16, from the favorite's temperature." The phases, the chart and the lining up follow |
| 7:15 | Left twice | It's only a guess, so move it, here to 4:14. Or u takes it back. First crack stays at 7:00 |

- **It takes two readings in a row** that are at least that hot, from the low point on, or from 0:00 if there's none.
- **It works on a finished batch,** until the next one starts, and updates its file.
- **It's then the last mark.** u takes the marks back from the newest to the oldest, so to correct first crack or tipping out, take yellowing back first, and press y again afterward.
- **If it can't be put in,** y says why and changes nothing. It needs a favorite with a yellowing, and a batch that got that hot by first crack.

## A day's work
If the logger runs all day, add `--all-day`, and press b each time the beans go in.

    tmp/main today.csv --all-day --favorite roasts/batch-1.json

| At | Press | |
|-|-|-|
| 9:00:00 | | The logger and the program start. The screen waits for b, and shows the probe's temperature beside the favorite's first |
| 9:02:05 | b, and Left five times | The beans went in five seconds ago, so 9:02:00 is this batch's 0:00 |
| 9:07:00 | y | Yellowing is at 5:00 |
| 9:10:00 | c | First crack is at 8:00 |
| 9:12:40 | t | The batch is saved, and stays on the screen to be corrected. The probe's temperature is back, for loading the next |
| 9:20:00 | b | The next batch starts, with the same targets and favorite. No key changes the one before |

- **b is a mark like the others.** While it's the last one, Left and Right move it, and u takes it back.
- **The log's times** may also be times of day, as in `14:05:09,187.2`, which run on through midnight, or Unix seconds up to 4,000,000,000. **Dates in the log aren't read,** so a line that begins with one is skipped.
- **When the log starts again,** the batch ends and the screen waits for b.
- **A replay** begins at the log's first reading.

## Limits
- **A probe may drop out for ten seconds.** Those readings are left out, if each is over 30° hotter, or over 30° colder, than the good readings on both sides. While that's in doubt, the screen keeps its last good figures, and the clock and the keys carry on. So a real jump of over 30° shows about 12 seconds late.
- **Readings that are left out may delay a stall warning.** The log can't show what the beans did meanwhile, so the forecast takes the mildest answer that they could have given, anywhere between the good readings on each side. That lasts for a minute after the gap. A gap at the low point also puts off the first warnings, and softens those that go by the favorite until yellowing or first crack is marked. It goes for the favorite's gaps too, and for any gap of over two seconds that's twice the logger's usual interval. Beans that have stopped still get their warning, though wild readings keep coming.
- **A gap of two seconds is the logger's pace,** and delays nothing, unless the log has a wild or unreadable line there. Times are rounded to the second first. So a line that the logger never wrote isn't allowed for, if its neighbors are only two seconds apart.
- **A saved roast can't show which lines were left out.** If it has up to five gaps of two seconds, they're taken for lost readings. If it has more, they're all taken for the logger's pace. So a favorite whose logger only very seldom skips a second can still delay a warning a little, and one that has more such gaps gets no allowance for a wild reading in one of them.
- **That can't cover everything.** If a probe is noisy, a missing reading may have been outside that range. If its logger is unevenly timed, one may have been at another second than was guessed, or have left too short a gap to notice. Either could still have settled a very close call. The time is known for a wild temperature or a dropout in the batch, if the logger writes at least every two seconds. A reading that's within a degree of its neighbors isn't wild, and isn't left out. A favorite that lacks its last readings is taken to end at the last good one.
- **A longer or smaller fault is believed** if two of its readings agree, and so is one that the log begins with. It can give a false low point, a stall warning or the call to tip out.
- **Log a reading every second or two.** A noisy probe that's read five or more seconds apart may give false stall warnings. Stall warnings need a reading every ten seconds. A logger slower than 15 seconds gets no rate of rise and no temperature forecast, and that countdown says "log too slow".
- **A stall** is a rise of a degree a minute or less, and it's looked for a minute ahead. The screen says "STALLED" only while the headline's rate is that low. Any other warning is "STALL COMING", in about 0:05 or more.
- **Nothing is converted.** Temperatures and thresholds are in the log's own scale. The thresholds were chosen for Celsius.
- **Without `--all-day`, start the logger when the beans go in,** since its times count from then.
- **Two wild times are believed,** and can freeze the curve for the rest of the batch. So can a logger's clock that's put back. See the next section.
- **With `--all-day`, a time of day that goes back over ten minutes is the next day's.** So a roast that's under way when the clocks go back seems about a day long. Going back to 0:00:00 is midnight only from 23:00:00 on. Before that, it's the log starting again.
- **An unfinished roast isn't saved.** Editing a line of the log ends the batch, and its marks go with it. So they do if a signal from outside stops the program.

## If the log's clock jumps
During a roast, a red alert says "The log's clock has jumped" while the log's last three readings are all earlier than the end of the batch's curve. It also does once that curve has a gap of over ten minutes. Finish the batch by eye.

- **There's no stall warning, no word that a target is met and no call to tip out** while it's up. The alarm for a stopped logger comes before it.
- **The headline keeps up with the probe.** It has the middle one of the last three readings' temperatures, and no rate of rise.
- **Such a batch's times can be wrong,** on the clock, in the countdowns and the table, and in its saved file. The keys and saving work as usual.
- **Not every jump shows.** A leap ahead of ten minutes or less looks like a pause in the log, and two wild times that get no reading into the curve only move the clock for a moment. Either can call the beans out early. The alert ends when a clock that was put back has caught up, and the step that it leaves in the curve can bring a stall warning for a minute.

## What's proved
Each rule is in bold, and under it is the part that's proved. Three gaps are common to them all:
- The proofs begin after the log's text has been read, and they're about what a tap, an undo or a nudge does. Reading the text, which key does what, and how the screen is laid out are only tested.
- Where a proof needs the log's times to go forward, that means the whole log, with at most one line a second. With `--all-day`, a wild time in the morning leaves the later batches only tested too.
- That the program never panics isn't proved.

**The phases add up.**
- In the table, the three lengths add up to the whole roast, to the second, for the batch and for the favorite. Once the roast has begun, their percentages add up to 100.

**A dropout stays out of the curve.** This is proved for a log whose times go forward.
- No reading of a dropout is in the batch's curve, while it lasts or afterward, if the good readings on each side are within 30° of each other, and the one before wasn't itself a step of over 15°. Other dropouts, and the favorite's, are only tested.
- If a log has no dropout, none of its readings is thrown out as one. A jump of over 30° is only held back until it has lasted over ten seconds and one more reading has come. That the good readings around a dropout are kept is only tested.

**One wild reading triggers nothing.** What's proved is that the reading itself isn't used. That the gap which it leaves, or a dropout's, brings on no stall warning is only tested.
- No wild reading is in a batch's curve. NOTES.md says what counts as wild: two bad readings that are close together and agree don't.
- If the log's times go forward, each reading of the roast that lies between its neighbors is in the curve, unless it's taken for a dropout or held back.
- If there's a low point, the curve shows a fall and a rise without any one of its readings. Where the low point is put is only tested.
- If there's a stall warning, the forecast still sees the stall, at least as soon, without any one reading of the curve's last minute, or any one of the favorite's. If the last minute has enough real readings, it sees it from those alone too. That one reading can't change which part of the favorite it's compared with, or the guesses at missing readings, is only tested.
- The target temperature is reached exactly when two readings in a row are hot enough, from the low point on, or from the earliest mark if there's none. Its time is that of the first such pair.
- If all but one of the log's times go forward, adding its lines starts no new batch, and the marks stay. That a real new batch is noticed, and that a file which is being rewritten isn't taken for one, is only tested.
- One wild time can't move the roast's clock, which is always between what any two of the last three readings say. The time that's shown and marked is only later than that if a mark or two readings say so.

**The logger's pace holds no stall warning back.**
- If the curve has a reading at least every two seconds, and none of the log's lines was left out of it, then from a minute after the low point the warning is the forecast from the real readings, with no allowance for missing ones. Only "STALLED" may become 0:05, while the headline's rate is over a degree a minute. A favorite has to have a reading at least every two seconds too, with either no gaps of two seconds or more than five.
- No line counts as left out if the log's times go forward, every line is readable, and the curve has them all from its first reading to its last. That the screen passes this on, and that the forecast sees a stall in time, are only tested.

**Both finishing times are shown.**
- Each finishing time that's known is written in a row that fits, on a screen that's seven columns wider than the time itself, so 12 for 10:20. That the screen has room for both rows, and the time left beside them, are only tested.
- From first crack, the final phase's time is the first second that meets its target. Before that, if the favorite has a first crack, it's counted from when the batch's is expected, which is never in the past.
- The call is "TIP THE BEANS OUT" exactly when there's a target and every target has been met, and never on a forecast. It's held back while the log's clock has jumped.

**The beans aren't said to have stopped while they rise.**
- A warning is "STALLED" only if the rate that's worked out for the headline is a degree a minute or less. That any other is at least 0:05 off is only tested.

**There's no advice while the log's clock has jumped.**
- The alerts then have no stall warning, no word that a target is met and no call to tip out.
- The clock counts as having jumped only during a roast, and always once the curve has a gap of over ten minutes. Without such a gap, it never does if all but one of the log's times go forward. That a clock which was put back is noticed, and what the headline has meanwhile, are only tested.

**The marks stay where they're put.**
- They're always in order. Apart from a missed yellowing, a tap marks its own milestone at the time on the clock. It's refused only if the clock hasn't started, the screen is waiting for b, or that milestone or a later one is marked.
- Undo takes back the newest mark, and the rest keep the order that they were made in. A nudge moves the newest mark, unless it would pass another mark, 0:00 or the clock. Neither touches another.
- A request to quit is granted exactly when there are no marks (b counts as one), the beans are out, or the question is already up.

**A missed yellowing is put in, and disturbs nothing.**
- After first crack or tipping out, a tap for a missed yellowing puts it where two readings in a row were first as hot as the favorite's yellowing, at the first of the two. It looks from the low point on, or from 0:00 if there's none. If that didn't happen by first crack, or there's no temperature to go by, the batch stays just as it was.
- The favorite's temperature is its reading at that second, or else on the straight line between the two around it.
- Putting yellowing in, moving it or taking it back never changes first crack or tipping out. Putting it in doesn't change the low point either.
- No reading and no other tap puts it in. What the status line says, and that the batch's file is updated, are only tested.

**A batch starts at b.**
- b is accepted exactly when there's `--all-day`, the clock has started and no roast is under way. Then the second on the log's clock is the batch's 0:00, and no mark carries over. Otherwise the batch stays as it was.
- While b is the last mark, undo takes it back, and a nudge moves it unless it would pass the clock, or go before the first trusted reading or the previous batch's tipping out. No other tap, undo or nudge moves it.
- A batch's curve has no reading from before b or after tipping out. While the screen waits, there's no low point and no finishing time. Between batches, there's no stall warning and no call to tip out.
- When b closes a finished batch, that's kept as it stood. That it then gets saved is only tested.
- A time of day is put on the right day if two of the last three times were in the hour before it, so one wild time doesn't change the day. The log's first three lines, and longer gaps, are only tested.

**The favorite lines up.**
- The low point, yellowing and first crack line up exactly, wherever both roasts have them, unless two of one roast's are in the same second. As it's lined up at any one moment, the favorite never runs backward.
- First crack is expected at the favorite's pace from the last milestone that they share, or later if the batch is overdue for a milestone, which is then taken to come now. When one counts as overdue is only tested.

**A saved roast doesn't replace another.**
- Saving writes only to a free name, or to a file whose contents it has just checked. That it checks them against what it last saved there is only tested, and so is taking turns with another roaster. A different program could still write in the instant after the last check.
- Saving asks to wait no more than half a second at a time for another roaster. A disk that hangs still holds up the screen.
- Once saving has been given a roast, it keeps it until it counts it as saved, whatever fails. That the roast is then really on the disk is only tested.

## What's only tested
- That a batch's milestones, warnings, countdowns and saved roast are the same wherever in the day it falls. A roast is run alone, and again at a drawn time after drawn readings, wild times and keys, and the two are compared at each reading.
- That the keys answer at once after twelve hours of readings, in the built program.
- That the low point is found, and where. The rate of rise, and how good the stall and temperature forecasts are. All of those have been tried only on made-up roasts.
- That beans which have stopped rising get a warning, or else a notice that the log is too slow, whatever the gaps between readings. It may wait for a gap across which they still rose to be half a minute old. They're warned though every third reading is wild.
- That readings which are left out bring on no stall warning. One wild reading or time, a dropout or missing lines are drawn in slow roasts from a whole-degree probe with no noise, and in the favorite. A wild reading or a dropout is also drawn in the batch of an uneven logger that writes at least every two seconds. Each warning has to be one that the sound log gives too.
- That a roast which fades to a stall is warned before it stops, with drawn gaps of up to two seconds in the batch and in the favorite.
- That a steady batch gets no warning, whatever the favorite's shape, if it's fast enough to get through the favorite's worst dip.
- That the headline keeps up with the probe through a drawn run of wrong times, and that tipping out has its temperature at any interval.
- That the parts are joined up rightly. One odd reading is tried at each place in a healthy roast, and at drawn places in the favorite, and has to bring on no milestone or warning. Generated runs of taps have to leave figures on the screen that add up, and the same marks as a plain model.
- That dropouts bring on no low point, warning or call to tip out, and aren't in the saved roast. Pairs of them are drawn anywhere in a healthy roast from a probe with no noise, and checked at each reading.
- That a temperature forecast which is due is given, or else says "log too slow", at intervals up to a minute.
- That both finishing times can be read on a screen of 12 by 2 or more, with or without banners, and before or after they've passed.
- That every finished batch is saved or else printed, through corrections, new batches and a full disk, and that roasters who save at once don't replace each other.
- Reading and replaying the log, the alarm for a logger that has stopped, the keys, the chart and the rest of the screen.

## The code
| In src/ | |
|-|-|
| reading, log, calendar, follower, replay | Getting readings from a log |
| dropout, curve, low_point, marks, roast | One roast: its trusted readings, milestones and phases |
| roast_clock, logbook, batch | The roast that's under way |
| favorite, alignment, missed, guesswork, stall, finish | Comparing it with the favorite, guessing a missed yellowing or missing readings, and the forecasts |
| archive | Saving |
| app, view, chart, plot, figures, countdown, main | The screen, its keys and the command line |
| written | For proofs: reading numbers back from the table's text |
