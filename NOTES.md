# Notes

## Open questions
None.

## Rules that must always hold
A station *relies on* each anemometer that watches a section it depends on, directly or through
other stations. One that depends on no section relies on all of them. A line with no anemometers has
a single series of readings, on which every station relies. Wherever these notes speak of calm, a
gust or a gap at a station, they mean the anemometers that it relies on.

1. No station is open while there's a fault on a section that it depends on, directly or through
   other stations.
2. No station opens until its whole checklist has been done, that day and since its last shutdown.
3. No station opens until every anemometer that it relies on has shown calm, by its own readings and
   limit, for the whole required period. A gust or a gap restarts that anemometer's count.
4. No station opens without the signatures of two different people who are both qualified at that
   moment, and nobody signs in another's name.
5. A signature or a permission never outlasts a fault, a gust, a shutdown or the day it was given.
6. Only the administrator decides who is qualified, what depends on what, and what counts as calm.
7. Everything that's done is in the record, with who did it, and the record is never rewritten.
8. A station's status agrees with what `open` would do at that moment.
9. No station is open during a gust or a gap at an anemometer that it relies on, and a permit that
   either ended never comes back.
10. No station opens until the administrator has said when the day starts.
11. An anemometer never closes a station that doesn't rely on it, or voids its checks or signatures.
12. No station is open at or after its permit's `until`. Once a reading has been logged at or after
    it, no step of the clock brings that permit back.
13. A station whose permit has run out doesn't open again without its whole checklist and two
    signatures, all given afresh.
14. A shutdown or a fault that gets 201 leaves each station that it's about closed.
15. No station opens on calm from before its anemometer watched all the sections that it watches
    now.
16. Once the day's start is set, no earlier check, signature or permit outlasts the next time that
    it comes round.

## Other rules
- A permit's `until` is the end of its `minutes` or of the station's day, whichever comes first.
- Running out makes no entry. No entry from `until` on lists the station under `stopped` for that
  permit, even if a gap had closed it first.
- A gap is more than ten minutes between two of an anemometer's readings, or since its latest one,
  whatever the calm period.
- A gap shuts down every open station that relies on the anemometer, from the moment that it begins.
  A station that's closed keeps its checks and signatures, and checks done during the gap count.
- A gap makes no entry. The next reading from any anemometer lists under `stopped`, once, each
  station that it closed, unless its permit's `until` has come, or a check, shutdown, fault, new
  layout or new start of the day has touched it since. A layout that only changes a limit doesn't
  count as touching it. A fault, layout, start or lower limit during the gap doesn't list it, since
  it had nothing left to lose.
- Once any anemometer has reported during another's gap, no step of the clock brings back the silent
  one's count of calm.
- A refused reading changes nothing, even if it's a malformed gust or a sensor's error code.
- A reading is timed when its turn to be saved comes. So one that's sent just in time, and waits
  behind another write, can be a gap. One that's timed within its ten minutes is no gap, though a
  status can show one while it's being saved.
- A reading is 0 to 1,000 m/s, rounded up to two decimals, and one exactly at the limit is calm. The
  time since the latest reading doesn't count toward the calm.
- A gust shuts down every open station that relies on the anemometer. One that's still closed keeps
  its checks. An entry's `gust` is about that reading alone.
- An anemometer's limit is the lower of its own and the policy's. With no policy it has none, and is
  `no_policy`. A limit has up to two decimals. The calm period is the policy's, 1 to 1,440 minutes.
- A layout or a policy that lowers an anemometer's limit restarts that one's count. It's a gust if
  its latest reading is over the new limit, and the entry lists the stations hit. Raising a limit
  excuses no earlier gust.
- A fault voids the checks of the stations that it blocks, and they take no new ones until it's
  cleared. Clearing it reopens nothing.
- Only faults travel along dependencies. A station may be open while one that it depends on is
  closed, and two stations may depend on each other.
- One qualified supervisor clears a fault, even the one who reported it.
- Supervisors can sign only when all else is ready.
- A supervisor may do all that an operator does, and may sign for checks that they did themselves.
  The administrator can't check, log, report, sign, open or shut down.
- The administrator sees the tokens that they issue, and is trusted not to use them.
- Withdrawing a qualification only suspends a signature, which counts again if its signer is
  qualified again that day. Replacing or revoking their token voids it. Neither closes a station.
- Revoking a token also ends the qualification, and undoes only its signatures. Its openings,
  checks, readings and cleared faults stand.
- A person's name and role never change.
- `?station=` has the entries that name the station. The whole record has the rest, such as a fault
  that stopped nothing there, the clearing of a fault, and a changed token.
- Shutting down a station that's closed voids its checks and signatures so far.
- A new layout shuts down each station whose checklist it changes, or whose sections it changes,
  directly or through others, and each that gains or loses an anemometer. It can't remove a section
  that has an open fault.
- An anemometer that's given a section keeps its latest reading, so that makes no gap and ends no
  gust. Its count begins with its next reading. The restart itself closes nothing, and voids no
  checks or signatures. The single series isn't restarted by a new section.
- An anemometer that's new, or is put back, starts with no readings. So does the single series when
  the last anemometer is removed.
- A day starts at a time in UTC that the administrator sets. It doesn't follow summer time, so
  choose an hour when nothing runs.
- Until it's set, `GET /day` gives null, and `day_not_set` is each closed station's first obstacle.
  A check, a signature or an opening there gets 409 `day_not_set`, before any other 409.
- In data from an earlier release, the start is set only if the record shows that it was. Its being
  unset closes no station, and nor does a gap that had ended before the upgrade.
- Setting the start goes by when each station's own day began, and not by the start before. It also
  drops what was done for a day that hasn't begun, by a clock that was ahead, and doesn't list that.
- An upgrade closes no station and restarts no count, whatever was set before it. Older entries that
  set the start list no stations.
- The machine's clock is trusted. While it's up to a minute behind the record's latest entry, reads
  and writes act as if time stood still at that entry, even after a restart. That's no gap, and
  closes nothing. Setting it further back, to before the latest reading, is a gap.
- A step of the clock is measured from the record's latest entry, and nothing is saved at the moment
  that something runs out. So despite the rules above, a wrong clock, even by a small step, can
  bring back:
  - A permit that a gap ended, with its checks and signatures, if the time is again within the ten
    minutes after the latest reading, and no anemometer has reported during the gap.
  - A permit whose minutes were up, with its checks and signatures, if no reading has been logged
    since its `until`.
  - An earlier day's checks and signatures, and its permits as above, if no reading has been logged
    since that day ended.
  - A qualification that had run out.
- Checks and signatures given while the clock is ahead count on the day that it showed, even once
  it's put right, unless the station is shut down or the day's start is set before that day comes.
- Data that's restored from a backup, or whose journal is cut short, lacks the latest faults and
  shutdowns, and may show as open a station that they closed. It also revives the tokens and
  qualifications that have been revoked since, so revoke them again.
- No quota limits a caller's writes or idempotency keys, since it could refuse a gust.
- Faults, gusts and shutdowns are saved from a reserve when the disk is full. If one still can't be
  saved, its sender gets an error and the station may still show as open.
- A name is 1 to 40 lower-case letters, digits or hyphens, and a remark is up to 4,000 bytes. A line
  has up to 100 stations, 200 sections and 50 anemometers, and a checklist has 1 to 100 items.
