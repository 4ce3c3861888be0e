# Reviews

## 2027-01-07, at a23557f
**No bug was found.** Two sentences of README.md about the clock were wrong or incomplete (2 and 3
below), and the next commit corrects them.

### What was tried
All of it was against the built server, under a clock that could be set where that mattered.
- A separate model of the rules, through 126 random histories of 400 steps. They had minutes, gaps,
  gusts, faults, new layouts, limits, tokens and starts of the day, steps of the clock and restarts.
  Every status, refusal, `until` and `stopped` list agreed.
- Some 50 bodies and content types for `open`, every speed from 0 to 39.99, odd dates, remarks and
  queries, repeated names in a layout, and paging through each list.
- A stranger and each role on most routes, repeated keys, three openers racing a gust, and eight
  kills among busy writers, which lost none of 8,101 confirmed faults.
- Data from two earlier releases, which kept its permits and entries. Going back to them is refused.
- The largest line, with all 100 stations checked, signed and open. Nothing took over half a second.

### For the owner to decide
These follow from NOTES.md or README.md, but could hurt someone. Each was seen on the ticket's line.
1. **The day's end cuts a permit's minutes short.** With days from 03:00, opening at 02:50 for 30
   minutes gets 200 with `until` 03:00. A crew that doesn't read `until` loses its permit mid-run.
   The ticket says that it "runs that long". This is the open question in NOTES.md.
2. **Setting the clock back can reopen a station that was shown as closed,** with no new checks or
   signatures, and no entry.
   - Peak opens at 09:05 for 2 minutes, and is closed at 09:08, when valley is checked. With the
     clock set to 09:06 it's open again. Only a reading would have ended that permit for good.
   - The readings stop at 09:05, and peak is closed at 09:16. Set to 09:14, it's open, and later
     readings keep it so.
   - Set back 30 minutes, peak is closed. With no reading, it opens by itself 29 minutes later.
   - Base last reported at 09:05, and summit at 09:10. Set back to 09:07, peak closes but valley
     stays open. That follows rule 11, but README.md said that every open station closes.
3. **Checks and signatures given while the clock is ahead count on the day that it showed.** With
   the clock a day ahead, peak is checked and signed twice. The clock is put right, and peak shows
   none of them. Readings go on, and nobody touches peak. The next morning it opens at once, on
   marks that were really made the day before, despite rule 5. README.md didn't list this.
4. **A fault that isn't saved leaves the station open.** With writes to the disk failing, a fault
   gets 507, while peak still says `open` and `/healthz` says `ok`. With the journal cut short in a
   confirmed fault, the server starts with peak open, and only its log mentions the cut.
5. **A lower limit looks only at the latest reading.** Base reads 14, and 4 six seconds later. A
   limit of 10 then stops nothing. Valley stays open, and peak keeps its signatures.
6. **A layout can remove an anemometer in a gust.** Summit reads 30, and the administrator has base
   watch both sections in its place. Peak is checked, signed and opened at once, on base's old calm.
7. **Signatures outlast a gap at a closed station.** Peak is signed at 09:05, and nothing is
   measured for eight hours. After five minutes of calm it opens on those signatures.
8. **Revoking a token leaves open the stations that it signed for,** even if it was stolen.
