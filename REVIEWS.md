# Reviews

## 2027-01-07, at dc4899b
A second look at the same code, where the review below didn't go. **It found one small bug,** which
closes a station without cause. Nothing was found that opens one against the rules in NOTES.md.

### Bug: a reading that arrives in time is a gap if it waits behind another write
- **Input.** On a line with no anemometers, peak is open, and the latest reading is from 09:05:00.
  Each of the server's writes to its files is held up for five seconds, by
  `strace -f -p PID -e inject=pwrite64:delay_enter=5000000`. Valley is checked at 09:14:57, and
  `{"speed_mps":4}` is sent at 09:14:58.
- **The right answer** is an entry at 09:14:58 with `"stopped":[]`, and peak still open. NOTES.md
  says that a reading "is timed when it arrives", and that one that "arrives just in time is no gap".
- **The program** timed it at 09:15:02 or 09:15:07, with `"stopped":["peak"]`, in three runs of
  three. Peak lost its permit, checks and signatures, and the count of calm began again. It stays
  open without the check, or if only `fdatasync` is slow.
- **On a healthy disk** the margin is tiny. With 100 stations open, a reading was sent 50 ms before
  its ten minutes were up, while their unchanged layout was being put again. It was timed 27 to 83
  ms late, and in one run of three it closed all 100.
- It takes a reading that comes within that wait of the ten minutes, so the owner may prefer to
  change the two sentences.

### What else was tried
All of it was against the built server, under a clock that could be set. None of it showed a bug.
- 1.76 million keyed readings from 50 anemometers, over five days of its clock, in 256 MB. All were
  accepted, within 120 ms. After a kill it started in 0.1 s, and found old entries at once.
- A record with 60 of the largest layouts, pages of the longest remarks, and a gust, a fault and a
  shutdown while 100 callers polled the largest line.
- Senders that hang up or pipeline, and chunked, cut-off or compressed bodies. Repeated JSON names,
  exponents, years past 9999, people called `anonymous` or `root`, and a new ADMIN_TOKEN.
- Data from all three earlier saved forms, directly and through each in turn, with a station open,
  signed, in a gap, in a gust or behind a fault. Entries and idempotency keys were kept.
- A second server on the same data, also through a link, the folder replaced or deleted while in
  use, and files that were missing, cut short or damaged. It refused to start or to save, except
  that bytes changed inside one of the record's files go unnoticed at the start.

### For the owner to decide
These could hurt someone, but are as NOTES.md or README.md says, or aren't settled there. Each was
seen on the ticket's line. The numbers go on from the eight below, which are still open.

9. **Correcting the start of the day doesn't reach a station that has begun its checks.** Days start
   at 12:00 by mistake, and peak is checked at 13:05. The start is put right to 03:00, and peak is
   signed twice. At 09:05 the next morning it opens on those marks, though `GET /day` says 03:00.
10. **A refused gust leaves no trace in the record.** 30 m/s for `Summit`, with no anemometer, or
    with an extra `at`, gets a 4xx. So does a sensor's 9999. If calm readings go on, peak stays open.
11. **A reused idempotency key gets 201 for a stop that didn't happen.** Peak is shut down under the
    key `stop-peak`, and reopened. The same request then gets the old 201, and peak stays open.
    README.md says to send a stop "until it gets 201". A gust under that key gets 409.
12. **Minutes in the query are ignored.** `POST /stations/peak/open?minutes=30` gets 200, and a
    permit until 03:00 tomorrow. A misspelled name in the body would have got 400.
13. **Restoring a backup brings back a revoked token.** Sue's token is revoked after the copy is
    made. On the copy it works, and she's qualified. NOTES.md warns only of faults and shutdowns.
14. **Any of the crew can report for any anemometer.** Summit's sender stops for an hour, and a
    supervisor's token sends 4 m/s in its name. Peak stays open.
15. **An anemometer takes its calm with it to another section.** Base and summit swap sections, and
    valley is checked, signed and opened at once, on summit's readings from upper.
16. **A closed station's checks outlast a storm.** Peak is checked at 09:00, and then the wind is
    45 m/s. Six hours later, after five minutes of calm, it lacks only its signatures.
17. **Shutting down valley leaves peak open,** though peak depends on it, even for "drive failed".

## 2027-01-07, at a23557f
**No bug was found.** Two sentences of README.md about the clock were wrong or incomplete (2 and 3
below), and the next commit corrects them.

### What was tried
All of it was against the built server, under a clock that could be set where that mattered.
- A separate model of the rules, through 126 random histories of 400 steps. They had minutes, gaps,
  gusts, faults, new layouts, limits, tokens and starts of the day, steps of the clock and restarts.
  Every status, refusal, `until` and `stopped` list agreed.
- Some 50 bodies and content types for `open`, every speed from 0 to 39.99, odd dates, remarks and
  queries, repeated names in a layout, and paging through each list.
- A stranger and each role on most routes, repeated keys, three openers racing a gust, and eight
  kills among busy writers, which lost none of 8,101 confirmed faults.
- Data from two earlier releases, which kept its permits and entries. Going back to them is refused.
- The largest line, with all 100 stations checked, signed and open. Nothing took over half a second.

### For the owner to decide
These follow from NOTES.md or README.md, but could hurt someone. Each was seen on the ticket's line.
1. **The day's end cuts a permit's minutes short.** With days from 03:00, opening at 02:50 for 30
   minutes gets 200 with `until` 03:00. A crew that doesn't read `until` loses its permit mid-run.
   The ticket says that it "runs that long". This is the open question in NOTES.md.
2. **Setting the clock back can reopen a station that was shown as closed,** with no new checks or
   signatures, and no entry.
   - Peak opens at 09:05 for 2 minutes, and is closed at 09:08, when valley is checked. With the
     clock set to 09:06 it's open again. Only a reading would have ended that permit for good.
   - The readings stop at 09:05, and peak is closed at 09:16. Set to 09:14, it's open, and later
     readings keep it so.
   - Set back 30 minutes, peak is closed. With no reading, it opens by itself 29 minutes later.
   - Base last reported at 09:05, and summit at 09:10. Set back to 09:07, peak closes but valley
     stays open. That follows rule 11, but README.md said that every open station closes.
3. **Checks and signatures given while the clock is ahead count on the day that it showed.** With
   the clock a day ahead, peak is checked and signed twice. The clock is put right, and peak shows
   none of them. Readings go on, and nobody touches peak. The next morning it opens at once, on
   marks that were really made the day before, despite rule 5. README.md didn't list this.
4. **A fault that isn't saved leaves the station open.** With writes to the disk failing, a fault
   gets 507, while peak still says `open` and `/healthz` says `ok`. With the journal cut short in a
   confirmed fault, the server starts with peak open, and only its log mentions the cut.
5. **A lower limit looks only at the latest reading.** Base reads 14, and 4 six seconds later. A
   limit of 10 then stops nothing. Valley stays open, and peak keeps its signatures.
6. **A layout can remove an anemometer in a gust.** Summit reads 30, and the administrator has base
   watch both sections in its place. Peak is checked, signed and opened at once, on base's old calm.
7. **Signatures outlast a gap at a closed station.** Peak is signed at 09:05, and nothing is
   measured for eight hours. After five minutes of calm it opens on those signatures.
8. **Revoking a token leaves open the stations that it signed for,** even if it was stolen.
