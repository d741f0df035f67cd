# Following the Coffee Roast
This full-screen terminal program helps a small roaster make each batch like a favorite one. It follows the bean temperatures that your logger writes, plots how fast they rise and finds the early low point. You tap keys for yellowing and first crack. It lines the favorite up with those milestones, warns of a coming stall, and counts down to tipping the beans out.

## Limits that could cost a batch
- **With no low point and no mark, there's no stall warning and no call on temperature.** That can happen if the probe starts cold, or if a slow log's first line is wild. Both begin once you mark yellowing or first crack.
- **A fault that's believed can count for the rest of the batch,** and can call the beans out early. One wild reading is left out, and so is a dropout of up to ten seconds and over 30°. A longer or smaller fault is believed if two of its readings agree, and so is one that the log begins with.
- **Two wrong times are believed too.** If the screen says "The log's clock has jumped", finish by eye. A leap ahead of ten minutes or less goes unnoticed, and can call the beans out early.
- **Stall warnings can be false or late.** A noisy probe's warning can come and go, even after the beans have stopped. Missing readings can delay one, and now and then bring one on. Log a reading every second or two. Stall warnings need one every 10 seconds, and the rate of rise and the temperature forecast need one every 15.
- **Not every saved roast makes a good favorite.** It needs a reading in its last half minute, which it may lack if the log ended early or its readings are 20 seconds or more apart. A late t lowers its finishing temperature, which becomes the next target.
- **Only t saves a roast.** Editing the log or killing the program loses an unfinished batch's marks. A saved roast stays after t is taken back, and another t replaces its time.
- **The thresholds were chosen for Celsius.** Temperatures stay in the log's own scale.

## Try it
    stet build
    tmp/main samples/beans.csv --favorite samples/favorite.json --replay 10

That plays a made-up batch at ten times its speed, on a screen of 80 by 24 or more. Press y at about 4:55 and c at about 8:30, and watch it nearly stall. Press t to save it as roasts/batch-1.json, and q to quit. A replay doesn't count the lines that it skips, and it stops at a wild time that a fast logger repeats.

## Roast with it
Start your logger when the beans go in. Each line of its file needs the time and the bean temperature, as in `95,187.2`, `1:35,187.2` or `0:01:35,187.2`.

    tmp/main beans.csv --temperature 210 --final-phase 20%

Each of those targets has its own countdown. The final phase runs from first crack, and is a share of the roast or a length such as `1:45`. Add `--favorite roasts/batch-1.json` to compare with a saved batch, which also supplies any target that you leave out. Batches are saved in roasts/, or in the folder after `--save-in`.

| Key | What it does |
|-|-|
| y, c, t | Marks yellowing, first crack or tipping out. After c or t, y guesses a missed yellowing from the favorite's temperature. |
| Left, Right | Moves the newest mark a second earlier or later. |
| u | Takes the newest mark back. |
| b | Marks the beans going in. Add `--all-day` to use it, if your logger runs on between batches. |
| q, Ctrl-C | Quits, but asks first if that would lose marks. |

## What's proved
The proofs begin after the log's text has been read and a key has been recognized. They don't rule out a crash.

- The three phases in the table add up to the whole roast, to the second.
- No wild reading gets into a batch's curve. Nor does a dropout, if the whole log's times go forward, the good readings on each side are within 30° of each other, and the one before wasn't a step of over 15°. NOTES.md defines both faults.
- The low point's fall and rise, and a stall that's forecast, are still there without any one reading. It takes two readings in a row to reach the target temperature. One wild time starts no new batch, if the log's other times go forward.
- Each finishing time that's known gets a row that fits, if the screen is seven columns wider than the time. "TIP THE BEANS OUT" needs every target to have been met.
- There's no stall warning and no call to tip out between batches, or while the clock is said to have jumped.
- "STALLED" needs the rate of rise to be a degree a minute or less.
- If both roasts have a reading at least every two seconds, and neither is taken to lack one, a stall warning goes by the real readings alone.
- The marks stay in order, and y, c and t never move one. Quitting asks first if it would lose them.
- The milestones that both roasts have line up exactly, apart from tipping out, unless two of one roast's are in the same second.
- Saving writes only to a free name, or to a file whose contents it has just checked.

## What's only tested
All the tests use made-up roasts, so the forecasts have never been checked against real beans.

- Where the low point is put, the rate of rise, and how good the forecasts are.
- That a fault brings on no warning by the gap that it leaves, or by changing how the roasts line up.
- That a jump back of the log's clock is noticed, and that a batch is the same wherever in the day it falls.
- That every finished roast is saved or else printed when you quit, and that it never replaces another.
- Reading and replaying the log, the keys, the chart and the screen's layout, including its having room for both finishing times.

## The code
`stet prove --thorough` proves the claims, and `stet test --thorough --scripts` runs the tests. NOTES.md has the finer rules.

| In src/ | Its job |
|-|-|
| reading, lines, log, calendar, follower, replay, middle | Getting readings from a log |
| dropout, wild, curve, line_fit, low_point, reached, marks, roast | One roast's trusted readings and milestones |
| roast_clock, logbook, batch, archive | The batch that's under way, and saving it |
| favorite, alignment, missed, finish | Comparing it with the favorite, and when to tip out |
| lost, guesswork, coverage, stretch, forecast, stall | Stall warnings |
| app, headline, alerts, main | What the screen says, and the command line |
| view, chart, plot, figures, countdown | Drawing it |
| brisk, written | Terms and lemmas for the proofs |
| screen/ | The screen's tests, with a file for each rule |
