# Notes

## Rules that must always hold
Calm, a gust or a gap at a station means one at the anemometers that it relies on. README.md says
which those are, and what a wrong clock can bring back despite these rules.

1. **Faults.** No station is open while there's a fault on a section that it depends on, directly or
   through other stations.
2. **Checks.** No station opens until its whole checklist has been done, that day and since its last
   shutdown. Once its permit has run out, its checks and two signatures all have to be given afresh.
3. **Calm.** No station opens until every anemometer that it relies on has shown calm, by its own
   readings and limit, for the whole required period. A gust, a gap or a section that it didn't
   watch before restarts that anemometer's count.
4. **Signatures.** No station opens without the signatures of two different people who are both
   qualified at that moment, and nobody signs in another's name.
5. **Closing.** Nothing outlasts what should end it:
   - A signature or a permit ends with its day, with a gust, and with a fault or a shutdown that
     gets 201.
   - No station is open during a gust or a gap, and a permit that either ended never comes back.
   - No station is open at or after its permit's `until`. Once a reading has been logged at or after
     it, no step of the clock brings that permit back.
   - Once the day's start is set, no earlier check, signature or permit outlasts the next time that
     it comes round.
6. **The day's start.** No station opens until the administrator has said when the day starts.
7. **Other anemometers.** An anemometer never closes a station that doesn't rely on it, or voids its
   checks or signatures.
8. **The administrator.** Only the administrator decides who is qualified, what depends on what, and
   what counts as calm.
9. **The record.** Everything that's done is in the record, with who did it, and the record is never
   rewritten.
10. **The status.** A station's status agrees with what `open` would do at that moment.

## Other rules

### People and signatures
- A supervisor may sign for checks that they did themselves.
- Withdrawing a qualification only suspends a signature, which counts again if its signer is
  qualified again that day. Replacing or revoking their token voids it. Neither closes a station.
- Revoking a token also ends the qualification. Its openings, checks, readings and cleared faults
  stand.

### Faults and shutdowns
- A station that a fault blocks takes no checks until it's cleared. Clearing it reopens nothing.
- Only faults travel along dependencies. A station may be open while one that it depends on is
  closed, and two stations may depend on each other.
- One qualified supervisor clears a fault, even the one who reported it.
- Shutting down a station that's closed voids its checks and signatures so far.

### Readings and limits
- A reading is 0 to 1,000 m/s, rounded up to two decimals, and one exactly at the limit is calm. The
  time since the latest reading doesn't count toward the calm.
- A limit has up to two decimals, and the calm period is the policy's, 1 to 1,440 minutes. With no
  policy, an anemometer has no limit, and is `no_policy`.
- A station that's closed keeps its checks through a gust.
- A layout or a policy that lowers an anemometer's limit restarts that one's count. It's a gust if
  its latest reading is over the new limit, and the entry lists the stations hit. Raising a limit
  excuses no earlier gust.

### Gaps
- A gap shuts down every open station that relies on the anemometer, from the moment that it begins,
  whatever the calm period. A station that's closed keeps its checks and signatures, and checks done
  during the gap count.
- A reading that's timed within its ten minutes is no gap, though a status can show one while it's
  being saved.
- Once any anemometer has reported during another's gap, no step of the clock brings back the silent
  one's count of calm.

### Layouts
- A new layout shuts down each station whose checklist it changes, or whose sections it changes,
  directly or through others. It can't remove a section that has an open fault.
- An anemometer that's given a section keeps its latest reading, so that makes no gap and ends no
  gust. Its count begins with its next reading. The restart itself closes nothing, and voids no
  checks or signatures. A new section doesn't restart the single series.
- An anemometer that's new, or is put back, starts with no readings. So does the single series when
  the last anemometer is removed.

### The day's start
- Until it's set, `day_not_set` is each closed station's first obstacle. A check, a signature or an
  opening there gets 409 `day_not_set`, before any other 409.
- In data from an earlier release, it's set only if the record shows that it was.
- Setting it also drops what was done for a day that hasn't begun, by a clock that was ahead, and
  doesn't list that.

### The record
- A gap makes no entry. The next reading from any anemometer lists under `stopped`, once, each
  station that it closed, unless a check, shutdown, fault, new layout or new start of the day has
  touched it since. A layout that only changes a limit doesn't count as touching it. A fault,
  layout, start or lower limit during the gap doesn't list it, since it had nothing left to lose.
- No entry from a permit's `until` on lists its station for that permit, even if a gap had closed it
  first. Entries from an earlier release that set the day's start list no stations.
- An entry's `gust` is about that reading alone.
- `?station=` has the entries that name the station. The whole record has the rest, such as a fault
  that stopped nothing there, the clearing of a fault, and a changed token.

### Storage and sizes
- Data that's restored from a backup, or whose journal is cut short, lacks the latest faults and
  shutdowns, and may show as open a station that they closed. It also revives the tokens and
  qualifications that have been revoked since, so revoke them again.
- Faults, gusts and shutdowns are saved from a reserve when the disk is full. If one still can't be
  saved, its sender gets an error and the station may still show as open.
- No quota limits a caller's writes or idempotency keys, since it could refuse a gust.
- A name is 1 to 40 lower-case letters, digits or hyphens, and a remark is up to 4,000 bytes. A line
  has up to 100 stations, 200 sections and 50 anemometers, and a checklist has 1 to 100 items.
