# Following the Coffee Roast
A full-screen terminal program for a small roaster. It follows a bean temperature log, plots the temperature and its rate of rise, and finds the early low point. You tap keys for yellowing and first crack. It lines a favorite roast up with those milestones, warns of a coming stall, and counts down to tipping the beans out.

## Try it
    stet build
    tmp/main samples/beans.csv --favorite samples/favorite.json --replay 10

That plays a made-up batch at ten times its speed. Press y at about 4:55 and c at about 8:30, watch it nearly stall, and press t when you like. A screen of 80 by 24 shows everything.

## Roast with it
    tmp/main beans.csv --temperature 210 --final-phase 20%
    tmp/main beans.csv --favorite roasts/batch-1.json

| Key | |
|-|-|
| y, c, t | Mark yellowing, first crack, and tipping out |
| Left, Right | Move the last mark a second earlier or later |
| u | Take the last mark back |
| q, Ctrl-C | Quit. If that would lose marks, it asks first, and then either key quits |

- **The log** is a file that your logger writes, with lines such as `95,187.2` or `1:35,187.2`: the time since the beans went in, and the bean temperature. Semicolons, tabs or spaces will do, and further columns are ignored. A reading every second or two is best. When the log starts again, so does the screen.
- **The targets** are a temperature and a final phase, which is the time from first crack, as `1:45` or as a share of the roast. They default to what the favorite did. Each has its own countdown.
- **Each batch is saved** when it's tipped out, as roasts/batch-1.json and so on, or in the folder after `--save-in`. Any of them can be the favorite. If one can't be saved, the screen says so, and it's printed when you quit.

## Limits
- **A probe may drop out for ten seconds.** Those readings are left out, if each is over 30° hotter, or over 30° colder, than the good readings on both sides. While that's in doubt, the screen keeps its last good figures, and the clock and the keys carry on. So a real jump of over 30° shows about 12 seconds late.
- **A longer or smaller fault is believed** if two of its readings agree, and so is one that the log begins with. It can give a false low point, a stall warning or the call to tip out.
- **Log a reading every second or two.** A noisy probe that's read five or more seconds apart may give false stall warnings. Stall warnings need a reading every ten seconds. A logger slower than 15 seconds gets no rate of rise and no temperature forecast, and that countdown says "log too slow".
- **A stall** is a rise of a degree a minute or less, and it's looked for a minute ahead.
- **Nothing is converted.** Temperatures and thresholds are in the log's own scale. The thresholds were chosen for Celsius.
- **Start the logger when the beans go in,** since its times count from then. Two wild times in a row are believed, and can freeze the curve for the rest of the batch.
- **An unfinished roast isn't saved.** Editing a line of the log starts a new batch, and the marks go with the old one. So they do if a signal from outside stops the program.

## What's proved
**The phases add up.**
- The three lengths add up to the whole roast, to the second, for the batch and for the favorite. Once the roast has begun, their percentages add up to 100. Both hold for the figures as they're written in the table's rows. Putting those rows on the screen is only tested.

**A dropout stays out of the curve.** These are for a log whose times go forward.
- No reading of a dropout is in the batch's curve, while it lasts or afterward, if it ends within 30° of where it began. That's unless the good reading before it was itself a step of over 15° from the line before. Other dropouts, dropouts with a wild time and the favorite's are only tested.
- A log with no dropout loses no reading to this. All that's held back is a jump of over 30° at its end, until that has lasted over ten seconds and one more reading has come. That the good readings around a dropout are kept is only tested.

**One wild reading triggers nothing.**
- A batch's curve is always made from its logged readings, less the dropouts and what's held back, by a filter that lets no wild one through (NOTES.md says what counts as wild). Of those, the filter always keeps a reading that's later than all before it and lies between its neighbors. If the times go forward, no reading is lost before these two steps, and all that they keep is in the curve until the beans are out.
- If there's a low point, the curve still shows its fall and rise without any one of its readings.
- If there's a stall warning, the forecast still sees the stall, at least as soon, without any one reading of the last minute, or any one of the favorite's. That's from the same second and the same place in the favorite. That one reading can't move that place is only tested.
- The target temperature is reached exactly when two readings in a row of the climb are hot enough, and its time is that of the first such pair.
- If the log's times go forward except for one, no new batch starts and the marks stay. That's for lines that are added to the log. That a real new batch is noticed, and that a file which is being rewritten isn't taken for one, is only tested.
- The roast's clock is always between what any two of the last three readings say. The time that's shown and marked is only later than that if a mark or two readings say so.

**Both finishing times are shown.**
- At any moment, the main part of the screen draws each finishing time that's known, in a row that's no wider than it is. That takes seven columns more than the time itself, so 12 for 10:20. That the layout leaves room for those rows is only tested.
- From first crack, the final phase's time is the first second that meets its target. Before that, it's counted from when first crack is expected, which is never in the past.
- "TIP THE BEANS OUT" is chosen exactly when every target has been met, and never on a forecast.

**The marks stay where they're put.**
- They're always in order. A tap marks its own milestone at the time on the clock, and is refused only if the clock hasn't started or the roast is already past it.
- Undo takes back the last mark. A nudge moves the last mark, unless it would pass the one before it or the clock. Neither touches another.
- A request to quit is granted exactly when there are no marks, the beans are out, or the question is already up. That q and Ctrl-C make that request, and that no other key quits, is only tested.

**The favorite lines up.**
- Its low point, yellowing and first crack line up exactly with the batch's, unless two of the batch's are in the same second. The same holds from the favorite's side, and time never runs backward in either direction.
- First crack is expected at the favorite's pace from the last milestone that they share, or later if an unmarked milestone is taken to come now. Which of those applies is only tested.

**A saved roast doesn't replace another.**
- Saving writes only to a free name, or to a file whose contents it has just checked. That it checks them against what it last saved there is only tested, and so is taking turns with another roaster. A different program could still write in the instant after the last check.
- Saving asks to wait no more than half a second at a time for another roaster. A disk that hangs still holds up the screen.
- A roast that's been handed over for saving is kept until it's flagged as saved, whatever fails. That the flag means it's on the disk is only tested.

These are about calls that return. That the program never panics isn't proved.

## What's only tested
- That the low point is found, and where. The rate of rise, and how good the stall and temperature forecasts are. All of those have been tried only on made-up roasts.
- That beans which have stopped rising get a warning, or else a notice that the log is too slow, whatever the gaps between readings.
- That the parts are joined up rightly. One odd reading is tried at each place in a healthy roast, and at drawn places in the favorite, and has to bring on no milestone or warning. Generated runs of taps have to leave figures on the screen that add up.
- That dropouts leave no trace in the low point, the warnings, the countdowns or the saved roast. Pairs of them are drawn anywhere in a healthy roast, and checked at each reading.
- That a temperature forecast which is due is given, or else says "log too slow", at intervals up to a minute.
- That both finishing times can be read on a screen of 12 by 2 or more, with or without banners, and before or after they've passed.
- That every finished batch is saved or else printed, through corrections, new batches and a full disk, and that roasters who save at once don't replace each other.
- Reading and replaying the log, the alarm for a logger that has stopped, the keys, the chart and the rest of the screen.

## The code
| In src/ | |
|-|-|
| reading, log, follower, replay | Getting readings from a log |
| dropout, curve, low_point, marks, roast | One roast: its trusted readings, milestones and phases |
| roast_clock, logbook, batch | The roast that's under way |
| favorite, alignment, stall, finish | Comparing it with the favorite, and the forecasts |
| archive | Saving |
| app, view, chart, plot, figures, countdown, main | The screen, its keys and the command line |
| written | For proofs: reading numbers back from the table's text |
