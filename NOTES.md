# Notes

## Open questions
SPEC.md is a short brief. These are the guesses that the owner may want to change.
- **What does the log look like?** We take a text file of `time,temperature` lines, with the time counted from when the beans go in. There's no key for that moment, so a logger that's started early makes drying look longer.
- **Is the target final phase a length or a share of the roast?** Roasters use both, so we take either.
- **What is a stall?** We say it's a rise of one degree a minute or less, and we look a minute ahead.
- **Celsius or Fahrenheit?** Temperatures are shown as the log has them. The thresholds were chosen for Celsius, on made-up roasts.
- **How noisy is the probe?** Healthy roasts within 0.2° seldom get a false stall warning. Within 0.5°, up to 3 in 100 do at a reading a second, and up to 3 in 10 at five seconds or more. Longer windows would mean fewer, but later warnings. A few real logs would settle it.
- **Can two wild readings come together?** We believe two that agree. So two of 999° count as reaching the target temperature, and two times that are far ahead freeze the curve for the rest of the batch. Outvoting two would delay the screen by another reading.
- **Does any logger take over 15 seconds?** It gets no rate of rise, and no time for the target temperature until that's reached. The window could grow with the interval.
- **Should the marks of an unfinished roast be kept?** Ctrl-C drops them without asking, and so does editing a line of the log, which counts as a new batch. They could be saved at each tap.

## Rules that must always hold
1. The phase lengths add up to the whole roast, to the second.
2. One wild reading never triggers a milestone or a warning.
3. If the target temperature and the target final phase call for different finishing times, I see both.
4. My milestones are always in order, and tapping one again never moves it.
5. My favorite's milestones line up with this batch's.
6. A finished roast is never lost without my being told, and never replaces another.
7. A dropout never triggers a milestone, a warning or the call to tip out, even for a moment.
8. No single key press quits and loses my marks.

## Other rules
- A dropout is a run of readings whose first and last are at most ten seconds apart. Each is over 30 degrees hotter than both the last good reading before the run and the first one after it, or over 30 degrees colder than both. The curve is made as though those lines weren't in the log.
- Readings that may yet prove to be a dropout aren't used until the log settles it. Meanwhile the screen keeps its last good figures, the clock runs, and taps are timed as usual. A jump is believed at the reading after the one that makes it too long, in case that one's time is wild.
- A favorite's dropouts are taken out when it's opened, and its file is left as it is.
- Once dropouts are out, a reading is wild if it's over a degree hotter or colder than all of the two readings on each side, or if its time is out of step with theirs.
- The low point takes a fall of ten degrees and then a rise of two. A flat bottom is timed at its middle.
- If a milestone is missed, the phase before it runs on to the next milestone. So with no yellowing, all the time before first crack counts as drying.
- The roast's clock follows the times in the log, and runs on between readings. It starts at the third reading, and a tap before then is refused. After 30 seconds with no reading, the screen says so. One bad line counts as a reading for that.
- When the log is emptied, replaced or goes back to the start of a roast, the next batch begins. A file that's only shorter than before gets five seconds to come back, since the logger may be rewriting it. Going back takes two readings in a row from the first two minutes, after two from over twice as far in. The marks of a batch that wasn't tipped out go with it.
- Correcting the marks of a finished batch updates its file. If that file has been moved or changed, or can't be written, the batch is saved under a new name. A batch that was never tipped out isn't saved.
- A save waits half a second at most for another roaster's. Then it's reported as not saved, and tried again.
- If yellowing or first crack is late, the favorite waits there. It stops waiting once two of the last three readings are 15 degrees hotter than the favorite's beans were, since the tap was probably missed.
- The favorite's finishing temperature is the hottest of its last half minute, since the tap may have come after the beans were out.
- The target temperature counts as reached after two readings in a row, and only after the low point (or the first mark, if there's no low point). The forecast begins 30 seconds after that point. From then on, if it lacks readings and the screen says that the log is too slow, the countdown says "log too slow". It goes on saying so while another message takes that line.
- Stall warnings begin a minute after the low point, and pause while the log is silent. A reading every ten seconds is always enough for them. The screen says that the log is too slow after three longer gaps in a row, or after any three if there's too little for a forecast.
- A line with no reading on it, or a temperature outside -500 to 5000, is skipped and counted on the screen. A log with several readings a second is thinned to one.
- The call to tip the beans out comes when every target has been met. Until then, the screen names the one that has.
- A small screen keeps the two finishing times longest. It takes 12 columns and 2 rows to show them, or more columns for a time past 99:59. Alerts need a third row, the headline a fourth and messages a fifth.
- A replay plays a log's batches one after another, with no pause between them.
- With marks that would be lost, q and Ctrl-C ask first. The question shows for four seconds, and while it does, either key quits. The exit code is 130 if that key is Ctrl-C. A signal from outside doesn't ask.
