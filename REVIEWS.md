# Reviews

## 2027-01-09, of e38ef2a
I ran the built program in a terminal: y with moves and undos on a running, a finished and an all-day batch through midnight; every key; small screens; three roasters saving at once; files that were moved, linked, edited or cut short; a closed terminal; and a log of 120 working days. Through a scratch caller I tried thousands of made-up roasts with a wild reading or a dropout, and probes that are slow, noisy or read in whole degrees.

I found no fault in putting in a missed yellowing, in the phases or in saving. Each bug below was seen in the built program.

### Bugs, worst first
**1. A dropout, or one wild reading, can bring on a stall warning.** Run `tmp/main log.csv`, add the lines one at a time, and press no key. The probe reads in whole degrees.

| The log | The fault | What the program showed |
|-|-|-|
| samples/beans.csv, rounded to whole degrees, halves up | 999 at 660 and 662 | "STALL COMING in about 1:00" at the line for 690, with the beans rising about 4° a minute |
| `floor(max(210 - 1.5t, 90 + (t - 80) / 20))`, every 2 seconds from 0 | 0 from 168 to 178 | "STALLED: the beans have stopped rising" at the line for 200, with the beans rising a steady 3° a minute |
| `floor(max(210 - 1.5t, 90 + (t - 80) / 25))`, every 4 seconds from 0 | 999 at 276 alone | "STALLED: the beans have stopped rising" at the line for 308, with the beans rising a steady 2.4° a minute |

The right answer is no warning. Without the fault, the first log has none after 9:34, and the other two have none at all. SPEC.md says that one wild reading never triggers a warning, and rule 7 in NOTES.md says that a dropout never does, "even for a moment". In these cases it's up for one reading.

It's rare in a brisk roast, and common in a slow one, where a warning is most likely to be believed. With the second log at a reading a second, 36 of 101 places for a ten-second dropout gave a warning. I found no case for one wild reading at a reading every second or two. NOTES.md also says that a dropout's gap "counts like any other", and the second log does the same with those lines deleted. But that doesn't make rule 7 true.

**2. A replay skips lines without saying so.** Write 400 lines such as `95<tab>187,2`, which can't be read, and run with `--replay 100`. NOTES.md says that such a line "is skipped and counted on the screen", and without `--replay` it shows "Skipped 400 lines of the log with no reading." The replay shows "Waiting for readings" and no reason. Ten lines of `ERR` in a good log go uncounted too.

**3. A replay stops at a wild time that a fast logger repeats.** Log the ticket's batch for 400 seconds with two lines for each second, and write 9999 for the time on both lines of second 100. Run with `--replay 100`. It should play to the end: NOTES.md thins such a log to one reading a second, so that's one wild time, and without `--replay` the curve reaches 169.5°. The replay stops at 94.5°, and shows "No readings for 6:40" at 8:18.

### For the owner to decide
These follow the rules as they're written, or are gaps that README.md or NOTES.md names. I saw each one, and each could cost a batch.

1. **Should beans that never start to rise get a warning?** With the heat off, a log that falls to 90° and stays there has no low point, and at 6:38 there's still no warning. Nor is there for a cold probe that rises to 110° and stops, if nothing's been marked.
2. **Are false stall warnings acceptable from a noisy probe that's read every second or two?** README.md only warns of them at five seconds or more. Of 20 healthy roasts with a favorite from the same probe, 7 had one at 0.3° of noise (standard deviation) every 2 seconds, and 6 at 0.5° every second. At 1° every second, 15 of 20 did, with no favorite.
3. **Should a fault of over ten seconds count for the rest of the batch?** After 999 from 3:20 to 3:32, with `--temperature 200`, "TIP THE BEANS OUT" is still up at 6:58, at 174.5°. With a favorite, c and then y puts yellowing at 3:20, at 999°.
4. **Should the screen say when wild times have frozen the curve?** They needn't be in a row, as README.md has it. With 9999 for seconds 200 and 202, the clock jumps to 166:39 and the temperature stays at 120°, with no notice, while good readings come.
5. **Should a favorite that was tipped out late be questioned?** If t came 50 seconds after the beans were out at 202°, and the probe fell 3° a second, the next batch's target is 142°. If the log ended over 30 seconds before t, the roast is saved but refused as a favorite, though README.md says that any can be one.
6. **Should a roast stay saved once t is taken back?** After t, u, q and q, the file is still there as a finished roast, with the mistaken time, and nothing says so.
7. **Should an edit of the log lose the marks?** Adding a comment at the top in mid-roast starts a new batch with the same readings and no marks.
8. **Should y refuse a guess that isn't on the way up?** A batch that falls only from 210° to 204° has no low point, so yellowing goes in at 0:01, at 210°, and the target temperature counts as reached from then. A batch whose low point is 137°, above the favorite's 134°, gets its yellowing at the low point, and one Left then takes the low point away.
9. **Should one wild reading be able to hide the low point of a slow log?** With a healthy roast read every 15 seconds, a first line of `0,0` left it with none, where the clean log had 1:22.

## 2027-01-09, of 9a2f318
A second review of the same code, so the bugs and gaps above still stand. I looked where the first didn't, all in the built program: stall warnings from a sound probe, favorites of a different shape from the batch, slow loggers' roasts as favorites, a logger's clock that changes in mid-roast, odd options and save folders, a log that's renamed, rewritten or relinked while it's followed, Ctrl-Z, SIGTERM with a roast unsaved, pasted text and stray escape codes, and 60 runs of random lines, keys and screen sizes. Nothing panicked, and no finished roast went missing.

Below, "the ticket's batch" is `max(210 - 1.5t, 90 + (t - 80) / 4)`, read every second, which rises a steady 15° a minute. Run `tmp/main log.csv` with the options given, and add the lines as they come due.

### Bugs, worst first
**1. A healthy batch gets a stall warning where the favorite sped up.** None of these logs has a wild reading or a dropout.

| The batch | `--favorite` | What the program showed |
|-|-|-|
| The ticket's batch, with no key | samples/favorite.json | "STALL COMING in about 0:20" at 2:20, under a headline of +15.0°/min, and a warning until 2:35 |
| The same, but rising 6° a minute from 1:20 | samples/favorite.json | "STALLED: the beans have stopped rising" at 2:21, under +6.0°/min, and a warning until 2:43 |
| The readings of samples/favorite.json, with y at 4:26 and c at 7:56 | samples/beans.csv, saved with marks at 294, 510 and 700 seconds | "STALL COMING" from 9:26 to 9:44, as near as 0:35, with the beans rising over 6° a minute and passing the target temperature |

The right answer is no warning. The first two batches haven't slowed at all, and the favorite is rising 20° a minute there. In the third, the favorite's dip is over and both are rising well. With no favorite, the first and third get no warning at those times. A roaster who believes it adds heat to a good batch, in the third case just before tipping out.

**2. "STALLED: the beans have stopped rising" is shown while they rise 5° a minute.** Use the ticket's batch until 6:40, and then have it rise a steady 5° a minute, as when the heat is turned down. Give no options, and press no key. The red banner is up from 7:06 to 7:17, directly under a headline that says +5.0 to +5.6°/min. NOTES.md and README.md say that a stall is a degree a minute or less, and this batch never rises less than five. "STALL COMING" is a fair forecast here, but saying that the beans have stopped is false.

**3. A slow logger's roast is saved, and then refused as a favorite.** Log `max(210 - 1.5t, 90 + (t - 80) / 5)` every 20 seconds, and press t at 10:15. Let the log run on, falling 2° a second from then, and quit. `--favorite roasts/batch-1.json` exits with 1 and "can't use that favorite: it has no readings from its last half minute". It should be accepted: README.md says that any saved batch can be the favorite, and this log has a good reading at 10:00, of 194°. The file ends at 9:40. It's the same every 30 seconds with t at 10:05. At 10 and 15 seconds, my runs were accepted. Unlike gap 5 above, the log never stopped and t wasn't late.

**4. Tipping out has no temperature unless it falls on a reading.** Log the ticket's batch every 2 seconds, press t at 9:01, and let the log run on. The table says "Tipped out 9:01" and nothing more, though there are readings at 9:00 and 9:02. After Left, it says "9:00 205°". It should give about 205° for both, since that's the figure to compare with the favorite's. With a 2-second logger, which README.md recommends, that's every other second.

### For the owner to decide
These go on from the nine above, and I saw each one.

10. **Should the screen say when the logger's clock is put back in mid-roast?** With `--all-day --temperature 200`, I put the times back 90 seconds at 8:00 in the ticket's batch. The screen stayed at 189.5° and +15.0°/min, with no notice, while the beans passed 200°. By the time it called them out, they were over 210°.
11. **Should a leap in the logger's clock be able to call the beans out?** A logger with a 12-hour clock goes from 12:59:59 to 1:00:00 every day, and that's taken as the next day. With `--all-day --final-phase 1:45`, 24 seconds after c, the roast's clock said 728:24 and the screen said "TIP THE BEANS OUT".
12. **Should the first tipping-out time be recoverable?** After t at 9:00, a slip of u five minutes later, and t to put it right, the batch's only file says 14:00. The way back is 300 presses of Left, if you remember the time. Correcting first crack on a finished batch also means taking t back.
13. **Should a small fault in the first plunge fix the low point for good?** With the ticket's batch 15° too cold for seconds 10 to 12, the low point is 0:10 at 180°, and stays so after the real one at 1:20. "STALLED" is up at 1:14.
14. **Should a batch with no low point and no mark be told that it's past the target?** With a probe that starts cold, `20 + t / 2`, and `--temperature 200`, the countdown still says "too early" at 219°, and there's no call.
