# Notes

## Open questions
None.

## Rules that must always hold
1. The phase lengths add up to the whole roast, to the second.
2. Neither one wild reading nor a dropout triggers a milestone, a warning or the call to tip out, even for a moment, and even in a slow roast with a whole-degree probe.
3. If the target temperature and the target final phase call for different finishing times, I see both.
4. My milestones are always in order, and tapping one again never moves it. Putting yellowing in, moving it or taking it back never changes the time of first crack or of tipping out.
5. My favorite's milestones line up with this batch's.
6. A finished roast is never lost without my being told, and never replaces another.
7. No single key press quits and loses my marks.
8. A batch's milestones, warnings, countdowns and saved roast are the same wherever in the day it falls, and whatever was roasted before it.
9. Between batches, no reading triggers a milestone, a stall warning or the call to tip out. While the log's clock is said to have jumped, I'm never told to tip the beans out.
10. The screen never says that the beans have stopped while its headline shows them rising over a degree a minute.
11. A sound log with a reading at least every two seconds gets its stall warning without delay, however uneven its times are.

## Other rules
- A time in the log may be hours, minutes and seconds, and then its minutes and seconds are under 60. It may be up to 100,000,000 seconds, or 4,000,000,000 with `--all-day`. A target final phase has no hours.
- A stall is a rise of a degree a minute or less, and it's looked for a minute ahead. Its windows are 30 seconds, however noisy or slow the probe is.
- A batch is expected to slow down as much as the favorite does in the next minute, even if the favorite has only just sped up. It has lost nothing by not speeding up where the favorite did.
- A dropout is a run of readings whose first and last are at most ten seconds apart. Each is over 30 degrees hotter than both the last good reading before the run and the first one after it, or over 30 degrees colder than both. The curve is made as though those lines weren't in the log.
- For stall warnings, a gap of twice the log's usual interval or more has readings missing, in the batch or in the favorite. The usual interval is the one that a quarter of the gaps are within. But nothing is missing between two lines in a row that are two seconds apart, and README.md says how a favorite's are told. If a logger mixes gaps of one and two seconds, each line that's left out is a missing reading, at its own second, and still counts toward the usual interval. One that's unreadable or has a wild time counts for each second between its neighbors, if they're at most three apart.
- A missing reading may have been anywhere between those on each side, give or take half of the probe's largest recent wobble, and a warning has to hold for all of that. That's as far as rule 2 goes for a noisy probe. If the real readings are too few for a forecast by themselves, it also takes two of them in each window, and a minute in which they haven't risen by over a degree.
- If readings are missing within a minute and a degree of a low point, it may be off by as long as they're away from it. The batch's stall warnings then begin that much later. Until the roasts share a marked milestone, a warning has to hold however the favorite is lined up within that.
- "STALLED" goes by the headline's rate before it's rounded, and by what missing readings could have made of it. If the headline has no rate, stalled beans get "STALL COMING in about 0:05".
- A stall warning changes only with the trusted readings, so a tap between two of them counts from the next.
- Readings that may yet prove to be a dropout aren't used until the log settles it. Meanwhile the screen keeps its last good figures, the clock runs, and taps are timed as usual. A jump is believed at the reading after the one that makes it too long, in case that one's time is wild.
- A probe that's out when the log begins is believed, since there's no good reading before it. If it then works for ten seconds or less and goes out again, it's the real readings that are left out. The same goes after any fault that was long enough to be believed.
- 999 for eight seconds and then 0 for eight is two dropouts, and both are left out. A probe that keeps flapping between two wrong values is believed, at the one nearer the last good reading, so that the screen doesn't wait for ever.
- A favorite's dropouts are taken out when it's opened, and its file is left as it is.
- Once dropouts are out, a reading is wild if it's over a degree hotter or colder than all of the two readings on each side, or if its time is out of step with theirs.
- The low point takes a fall of ten degrees and then a rise of two. A flat bottom is timed at its middle.
- If a milestone is missed, the phase before it runs on to the next milestone. So with no yellowing, all the time before first crack counts as drying.
- When yellowing has no mark, and first crack or tipping out has one, y puts it in where the batch first reached the favorite's yellowing temperature, unrounded. That takes two trusted readings in a row, from the low point on, or from 0:00 if there's none. So a probe that starts hot and has no low point gets its yellowing at its first trusted reading. Nothing but y puts it in.
- If the favorite has no reading at its yellowing, its temperature there is on the straight line between the readings on each side.
- Putting yellowing in is refused if there's no favorite, if the favorite has no yellowing or its readings don't cover that time, or if the batch hasn't been that hot. It's also refused if the batch got that hot only after first crack, since the milestones stay in order.
- The last mark is the one that was made most recently. Left and Right move it, as far as the same second as the mark on either side, or the clock. u takes the marks back from the newest to the oldest. A mark that's moved to before the low point takes the low point away, until it's moved back.
- The roast's clock follows the times in the log, and runs on between readings. It starts at the third reading, and a tap before then is refused. After 30 seconds with no reading, the screen says so. One bad line counts as a reading for that.
- If the log's clock has jumped and the logger has stopped too, only the alarm for the logger shows, and there's still no call to tip out. While the clock has jumped, the headline leaves out the favorite's rate of rise as well as the batch's. The alert ends with t.
- When the log is emptied, replaced, has a line edited or goes back to the start of a roast, the next batch begins, or with `--all-day` the screen waits for b. A file that's only shorter than before gets five seconds to come back, since the logger may be rewriting it. Going back takes two readings in a row from the first two minutes, after two from over twice as far in. The marks of a batch that wasn't tipped out go with it.
- Correcting the marks of a finished batch updates its file. If that file has been moved or changed, or can't be written, the batch is saved under a new name. A batch that was never tipped out isn't saved.
- A save waits half a second at most for another roaster's. Then it's reported as not saved, and tried again.
- If yellowing or first crack is late, the favorite waits there. It stops waiting once two of the last three readings are 15 degrees hotter than the favorite's beans were, since the tap was probably missed.
- The favorite's finishing temperature is the hottest of its last half minute, since the tap may have come after the beans were out.
- The target temperature counts as reached after two readings in a row, and only after the low point (or the first mark, if there's no low point). The forecast begins 30 seconds after that point. From then on, if it lacks readings and the screen says that the log is too slow, the countdown says "log too slow". It goes on saying so while another message takes that line.
- Stall warnings begin a minute after the low point, and pause while the log is silent. A reading every ten seconds is always enough for them. The screen says that the log is too slow after three longer gaps in a row, or after any three if there's too little for a forecast.
- A line with no reading on it, or a temperature outside -500 to 5000, is skipped and counted on the screen. A log with several readings a second is thinned to one.
- The call to tip the beans out comes when every target has been met, unless the log's clock has jumped. Until then, the screen names the one that has.
- A small screen keeps the two finishing times longest. It takes 12 columns and 2 rows to show them, or more columns for a time past 99:59. Alerts need a third row, the headline a fourth and messages a fifth.
- A replay plays a log's batches one after another, with no pause between them.
- With marks that would be lost, q and Ctrl-C ask first. The question shows for four seconds, and while it does, either key quits. The exit code is 130 if that key is Ctrl-C. A signal from outside doesn't ask.

With `--all-day`:
- The screen starts by waiting for b. While it waits, y, c and t are refused, and there are no finishing times.
- Between batches, which is while it waits or after t, it shows the probe's latest trusted temperature and the favorite's first. The alarm for a stopped logger works then too.
- The second on the log's clock when I press b is the batch's 0:00. Earlier readings aren't part of the batch, but they help to spot a wild reading or a dropout at its start. Until the batch has a trusted reading of its own, the headline has the probe's last one.
- b is refused until the clock has started, and during a roast. Without the option, it only says that it needs it.
- If the log's clock has gone back to before the last tipping out, b still starts the batch on the clock, since its readings will be timed by that. Left can't move it any earlier.
- Beans in is a mark, so quitting asks first. While it's the last mark, u takes it back, and Left and Right move it. It can't pass the clock, or go before the log's first trusted reading or the previous batch's tipping out.
- After t, b closes the batch with the readings that are trusted by then, and no key changes it afterward. If it isn't saved yet, it's kept and tried again. Each b starts a batch with a file of its own, even if every mark of the one before was taken back.
- Wild times that froze the curve, or a clock that was put back, spoil no batch that starts after them. If two readings are later than the log's clock has been since, b forgets the log up to the first of the last two, and Left can't go back past that.
- The count of skipped lines is for the whole log.
- Dates aren't read. A time of day that goes back to the first two minutes is midnight if the log had reached 23:00:00, and otherwise it's the log starting again. Any other time of day that goes back over ten minutes is the next day's, so a logger may add to yesterday's file. If that happens during a roast, as when the clocks go back, the roast seems about a day long.
- A replay begins at the log's first reading. If that's later than the next two, or over a minute before them, its time is taken to be wild and isn't waited on.
