# Notes

## Open questions
None.

## Rules that must always hold
1. The phase lengths add up to the whole roast, to the second.
2. Neither one wild reading nor a dropout triggers a milestone, a warning or the call to tip out, even for a moment, and even in a slow roast with a whole-degree probe.
3. If the target temperature and the target final phase call for different finishing times, I see both.
4. My milestones are always in order, and tapping one again never moves it. Putting yellowing in, moving it or taking it back never changes the time of first crack or of tipping out.
5. My favorite's milestones line up with this batch's.
6. A finished roast is never lost without my being told, and never replaces another.
7. No single key press quits and loses my marks.
8. A batch's milestones, warnings, countdowns and saved roast are the same wherever in the day it falls, and whatever was roasted before it.
9. Between batches, no reading triggers a milestone, a stall warning or the call to tip out. While the log's clock is said to have jumped, I'm never told to tip the beans out.
10. The screen never says that the beans have stopped while its headline shows them rising over a degree a minute.
11. A sound log with a reading at least every two seconds gets its stall warning without delay, however uneven its times are.

## Other rules

### The log
- Semicolons, tabs or spaces may separate the columns, and further columns are ignored. Times are rounded to the second, and several readings in one second are thinned to one.
- In a time with hours, the minutes and seconds are under 60. A time may be up to 100,000,000 seconds, or 4,000,000,000 with `--all-day`. Dates aren't read. A target final phase has no hours.
- A line with no reading on it, or a temperature outside -500 to 5000, is skipped. The screen counts those for the whole log. Blank lines and lines that begin with # aren't counted.
- When the log is emptied, replaced, has a line edited or goes back to the start of a roast, the next batch begins, or with `--all-day` the screen waits for b. A file that's only shorter than before gets five seconds to come back, since the logger may be rewriting it. Going back takes two readings in a row from the first two minutes, after two from over twice as far in.
- A replay plays a log's batches one after another, with no pause between them.

### Faults of the probe
- A dropout is a run of readings whose first and last are at most ten seconds apart. Each is over 30 degrees hotter than both the last good reading before the run and the first one after it, or over 30 degrees colder than both. So 999 for eight seconds and then 0 for eight is two dropouts. A favorite's are taken out when it's opened, and its file is left as it is.
- Once dropouts are out, a reading is wild if it's over a degree hotter or colder than all of the two readings on each side, or if its time is out of step with theirs.
- Readings that may yet prove to be a dropout aren't used until the log settles it. Meanwhile the screen keeps its last good figures, and the clock and the keys carry on. A jump is believed at the reading after the one that makes it too long, so a real one of over 30 degrees shows about 12 seconds late.
- If the probe works for ten seconds or less after a fault that was believed, and then goes out again, it's the real readings that are left out. A probe that keeps flapping between two wrong values is believed, at the one nearer the last good reading, so that the screen doesn't wait for ever.

### The clock
- The roast's clock follows the times in the log, and runs on between readings. It starts at the third reading, and y, c, t and b are refused until then.
- After 30 seconds with no reading, the screen says so in place of any stall warning or alert for a jump. One bad line counts as a reading for that.
- The log's clock has jumped while its last three readings are all earlier than the end of the batch's curve, or once that curve has a gap of over ten minutes. The alert shows only during a roast. Meanwhile there's no stall warning and no word that a target is met, even if the alarm for a stopped logger has taken the alert's place. The headline has the middle one of the last three readings' temperatures, and neither roast's rate of rise.
- Nothing is mended after a jump, so the curve may freeze, and the batch's times can be wrong on the screen and in its file. The keys and saving still work. When a clock that was put back catches up, the step in the curve can bring a stall warning for a minute. Two wild times that get no reading into the curve move the clock for a moment, with no alert.

### Milestones
- The low point takes a fall of ten degrees and then a rise of two. A flat bottom is timed at its middle. A mark that's before it takes it away, until that mark is moved back.
- If a milestone is missed, the phase before it runs on to the next milestone. So with no yellowing, all the time before first crack counts as drying.
- Left and Right move a mark as far as the same second as the mark on either side, or the clock. u takes the marks back from the newest to the oldest, and a yellowing that was put in counts from when y was pressed.
- A missed yellowing goes in where two trusted readings in a row first reached the favorite's yellowing temperature, unrounded, from the low point on, or from 0:00 if there's none. If the favorite has no reading at its yellowing, that temperature is on the straight line between the readings on each side. Only y puts it in, and that works on a finished batch until the next one starts.
- y says why and changes nothing if there's no favorite, if the favorite has no yellowing or its readings don't cover that time, or if the batch wasn't that hot by first crack.
- In the table, tipping out has the last reading's temperature, if that's at most 30 seconds earlier.
- If yellowing or first crack is late, the favorite waits there. It stops waiting once two of the last three readings are 15 degrees hotter than the favorite's beans were, since the tap was probably missed.

### Stall warnings
- A stall is a rise of a degree a minute or less, and it's looked for a minute ahead. Its windows are 30 seconds, however noisy or slow the probe is.
- A batch is expected to slow down as much as the favorite does in the next minute, even if the favorite has only just sped up. It has lost nothing by not speeding up where the favorite did.
- Warnings begin a minute after the low point, or the first mark if there's none. They change only with the trusted readings, so a tap between two of them counts from the next.
- "STALLED" goes by the headline's rate before it's rounded, and by what missing readings could have made of it. Any other warning is "STALL COMING", in about 0:05 or more, even for stalled beans if the headline has no rate.
- The screen says that the log is too slow after three gaps in a row of over ten seconds, or after any three if there's too little for a forecast.
- A gap of twice the log's usual interval or more has readings missing, in the batch or in the favorite. The usual interval is the one that a quarter of the gaps are within. But nothing is missing between two lines in a row that are two seconds apart.
- A line that was written but isn't in the curve is lost. If a logger mixes gaps of one and two seconds, each lost line is a missing reading, at its own second, and still counts toward the usual interval. One that's unreadable or has a wild time counts for each second between its neighbors, if they're at most three apart.
- A saved roast can't show which lines were lost. If it has up to five gaps of two seconds, they're taken for lost lines. If it has more, they're all taken for the logger's pace.
- A missing reading may have been anywhere between those on each side, give or take half of the probe's largest recent wobble, and for the next minute a warning has to hold for all of that. That's as far as rule 2 goes for a noisy probe or an uneven logger. If the real readings are too few for a forecast by themselves, it also takes two of them in each window, and a minute in which they haven't risen by over a degree.
- If readings are missing within a minute and a degree of a low point, it may be off by as long as they're away from it. The batch's stall warnings then begin that much later. Until the roasts share a marked milestone, a warning has to hold however the favorite is lined up within that.

### Finishing
- The favorite's finishing temperature is the hottest of its last half minute, since the tap may have come after the beans were out.
- The target temperature counts only from the low point, or the first mark if there's none, and its forecast begins 30 seconds later. From then on, if the forecast lacks readings and the log counts as too slow, the countdown says "log too slow".
- The call to tip out comes when every target has been met. Until then, the screen names the one that has.
- Correcting the marks of a finished batch updates its file. If that file has been moved or changed, or can't be written, the batch is saved under a new name.
- A save waits half a second at most for another roaster's. A save that fails is reported on the screen, and tried again.

### The screen and the keys
- A small screen keeps the two finishing times longest. It takes 12 columns and 2 rows to show them, or more columns for a time past 99:59. Alerts need a third row, the headline a fourth and messages a fifth.
- The status line has the first of these that applies: an answer to a key or news of a restart, a failed save, a log that can't be read, where the batch was saved, a log that's too slow, and the count of skipped lines.
- The letter keys work with Caps Lock on.
- The question about quitting shows for four seconds, and while it does, either key quits. The exit code is 130 if that key is Ctrl-C. A signal from outside doesn't ask.

### With `--all-day`
- The screen starts by waiting for b. While it waits, y, c and t are refused, and there are no finishing times. b is refused during a roast, and without the option it only says that it needs it.
- Between batches, which is while it waits or after t, it shows the probe's latest trusted temperature and the favorite's first. The alarm for a stopped logger works then too.
- The second on the log's clock when I press b is the batch's 0:00. Earlier readings aren't part of the batch, but they help to spot a wild reading or a dropout at its start. Until the batch has a trusted reading of its own, the headline has the probe's last one.
- b is a mark like the others. It can't be moved past the clock, or to before the log's first trusted reading or the previous batch's tipping out. If the log's clock has gone back to before that tipping out, b still starts the batch on the clock, but Left can't move it any earlier.
- After t, b closes the batch with the readings that are trusted by then, and no key changes it afterward. The next has the same targets and favorite, and a file of its own, even if every mark of the one before was taken back.
- Wild times that froze the curve, or a clock that was put back, spoil no batch that starts after them. If two readings are later than the log's clock has been since, b forgets the log up to the first of the last two, and Left can't go back past that.
- The log's times may be Unix seconds or times of day. A time of day runs on through midnight, and one wild time never changes the day. One that goes back to the first two minutes is midnight if the log had reached 23:00:00, and otherwise it's the log starting again. Any other that goes back over ten minutes is the next day's, so a logger may add to yesterday's file. If that happens during a roast, as when the clocks go back, the roast seems about a day long.
- A replay begins at the log's first reading. If that's later than the next two, or over a minute before them, its time is taken to be wild and isn't waited on.
