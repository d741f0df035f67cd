# Following the Coffee Roast
A full-screen terminal program for a small roaster. It follows a bean temperature log, plots the temperature and its rate of rise, and finds the early low point. You tap keys for yellowing and first crack. It lines a favorite roast up with those milestones, warns of a coming stall, and counts down to tipping the beans out.

## Try it
    stet build
    tmp/main samples/beans.csv --favorite samples/favorite.json --replay 10

That plays a made-up batch at ten times its speed. Press y at about 4:55 and c at about 8:30, watch it nearly stall, and press t when you like. A screen of 80 by 24 shows everything.

## Roast with it
    tmp/main beans.csv --temperature 210 --final-phase 20%
    tmp/main beans.csv --favorite roasts/batch-1.json

| Key | |
|-|-|
| y, c, t | Mark yellowing, first crack, and tipping out |
| Left, Right | Move the last mark a second earlier or later |
| u | Take the last mark back |
| q | Quit |

- **The log** is a file that your logger writes, with lines such as `95,187.2` or `1:35,187.2`: the time since the beans went in, and the bean temperature. Semicolons, tabs or spaces will do, and further columns are ignored. A reading every second or two is best. When the log starts again, so does the screen.
- **The targets** are a temperature and a final phase, which is the time from first crack, as `1:45` or as a share of the roast. They default to what the favorite did. Each has its own countdown.
- **Each batch is saved** when it's tipped out, as roasts/batch-1.json and so on, or in the folder after `--save-in`. Any of them can be the favorite. If one can't be saved, the screen says so, and it's printed when you quit.

## What's proved
- The three phase lengths add up to the whole roast, to the second, for the batch and for the favorite. Once the roast has begun, their percentages add up to 100.
- The filter that makes a curve from the log never lets a wild reading through (NOTES.md says what counts as wild). It always keeps one that's later than all before it and lies between its neighbors.
- No single reading makes a milestone or a warning, even if it's too close to count as wild. Without any one of them, the rest still show the low point's fall and rise, and the same forecast still sees the stall. Reaching the target temperature takes two readings in a row.
- The marks are always in order. Marking a milestone, or taking one back, never moves another, and marking it again doesn't move it.
- The favorite's low point, yellowing and first crack line up exactly with the batch's, unless two of the batch's are in the same second. The favorite never runs backward.
- From the time of first crack, the final phase's end is worked out as the first second that meets its target.

## What's only tested
- That the low point is found, and where. The rate of rise, and how good the stall and finish forecasts are. All of those have been tried only on made-up roasts.
- That everything is worked out from the filtered curve, and that one wild time can't move the roast's clock.
- Reading the log, saving, and all of the screen, including that both finishing times are on it from 40 by 7 up.

## The code
| In src/ | |
|-|-|
| reading, log, follower, replay | Getting readings from a log |
| curve, low_point, marks, roast | One roast: its trusted readings, milestones and phases |
| roast_clock, logbook, batch | The roast that's under way |
| favorite, alignment, stall, finish | Comparing it with the favorite, and the forecasts |
| archive | Saving |
| app, view, chart, plot, figures, countdown, main | The screen, its keys and the command line |
| written | For proofs: reading numbers back from the table's text |
