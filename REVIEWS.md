# Reviews

## 2027-01-09, of e38ef2a
I ran the built program in a terminal: y with moves and undos on a running, a finished and an all-day batch through midnight; every key; small screens; three roasters saving at once; files that were moved, linked, edited or cut short; a closed terminal; and a log of 120 working days. Through a scratch caller I tried thousands of made-up roasts with a wild reading or a dropout, and probes that are slow, noisy or read in whole degrees.

I found no fault in putting in a missed yellowing, in the phases or in saving. Each bug below was seen in the built program.

### Bugs, worst first
**1. A dropout, or one wild reading, can bring on a stall warning.** Run `tmp/main log.csv`, add the lines one at a time, and press no key. The probe reads in whole degrees.

| The log | The fault | What the program showed |
|-|-|-|
| samples/beans.csv, rounded to whole degrees, halves up | 999 at 660 and 662 | "STALL COMING in about 1:00" at the line for 690, with the beans rising about 4° a minute |
| `floor(max(210 - 1.5t, 90 + (t - 80) / 20))`, every 2 seconds from 0 | 0 from 168 to 178 | "STALLED: the beans have stopped rising" at the line for 200, with the beans rising a steady 3° a minute |
| `floor(max(210 - 1.5t, 90 + (t - 80) / 25))`, every 4 seconds from 0 | 999 at 276 alone | "STALLED: the beans have stopped rising" at the line for 308, with the beans rising a steady 2.4° a minute |

The right answer is no warning. Without the fault, the first log has none after 9:34, and the other two have none at all. SPEC.md says that one wild reading never triggers a warning, and rule 7 in NOTES.md says that a dropout never does, "even for a moment". In these cases it's up for one reading.

It's rare in a brisk roast, and common in a slow one, where a warning is most likely to be believed. With the second log at a reading a second, 36 of 101 places for a ten-second dropout gave a warning. I found no case for one wild reading at a reading every second or two. NOTES.md also says that a dropout's gap "counts like any other", and the second log does the same with those lines deleted. But that doesn't make rule 7 true.

**2. A replay skips lines without saying so.** Write 400 lines such as `95<tab>187,2`, which can't be read, and run with `--replay 100`. NOTES.md says that such a line "is skipped and counted on the screen", and without `--replay` it shows "Skipped 400 lines of the log with no reading." The replay shows "Waiting for readings" and no reason. Ten lines of `ERR` in a good log go uncounted too.

**3. A replay stops at a wild time that a fast logger repeats.** Log the ticket's batch for 400 seconds with two lines for each second, and write 9999 for the time on both lines of second 100. Run with `--replay 100`. It should play to the end: NOTES.md thins such a log to one reading a second, so that's one wild time, and without `--replay` the curve reaches 169.5°. The replay stops at 94.5°, and shows "No readings for 6:40" at 8:18.

### For the owner to decide
These follow the rules as they're written, or are gaps that README.md or NOTES.md names. I saw each one, and each could cost a batch.

1. **Should beans that never start to rise get a warning?** With the heat off, a log that falls to 90° and stays there has no low point, and at 6:38 there's still no warning. Nor is there for a cold probe that rises to 110° and stops, if nothing's been marked.
2. **Are false stall warnings acceptable from a noisy probe that's read every second or two?** README.md only warns of them at five seconds or more. Of 20 healthy roasts with a favorite from the same probe, 7 had one at 0.3° of noise (standard deviation) every 2 seconds, and 6 at 0.5° every second. At 1° every second, 15 of 20 did, with no favorite.
3. **Should a fault of over ten seconds count for the rest of the batch?** After 999 from 3:20 to 3:32, with `--temperature 200`, "TIP THE BEANS OUT" is still up at 6:58, at 174.5°. With a favorite, c and then y puts yellowing at 3:20, at 999°.
4. **Should the screen say when wild times have frozen the curve?** They needn't be in a row, as README.md has it. With 9999 for seconds 200 and 202, the clock jumps to 166:39 and the temperature stays at 120°, with no notice, while good readings come.
5. **Should a favorite that was tipped out late be questioned?** If t came 50 seconds after the beans were out at 202°, and the probe fell 3° a second, the next batch's target is 142°. If the log ended over 30 seconds before t, the roast is saved but refused as a favorite, though README.md says that any can be one.
6. **Should a roast stay saved once t is taken back?** After t, u, q and q, the file is still there as a finished roast, with the mistaken time, and nothing says so.
7. **Should an edit of the log lose the marks?** Adding a comment at the top in mid-roast starts a new batch with the same readings and no marks.
8. **Should y refuse a guess that isn't on the way up?** A batch that falls only from 210° to 204° has no low point, so yellowing goes in at 0:01, at 210°, and the target temperature counts as reached from then. A batch whose low point is 137°, above the favorite's 134°, gets its yellowing at the low point, and one Left then takes the low point away.
9. **Should one wild reading be able to hide the low point of a slow log?** With a healthy roast read every 15 seconds, a first line of `0,0` left it with none, where the clean log had 1:22.
