# Notes

## Open questions
SPEC.md is silent on these. Each says what the service does for now.

- **Should shutting one station down close those that depend on it?** It doesn't, and a station may
  open while one that it depends on is closed. Only faults travel along dependencies, so two
  stations may depend on each other.
- **Is the wind measured in one place?** There's one series of readings and one limit for the whole
  line. A gust closes every station, but a silent anemometer isn't noticed while another reports.
- **Who clears a fault?** One supervisor who is currently qualified, even the one who reported it.
- **Should the administrator see other people's tokens?** They do, as they issue or replace one. So
  they can sign as two supervisors, and the record shows only that the tokens were issued. To rule
  that out, people would need a way to get a token that the administrator never sees.
- **Should withdrawing a qualification void a signature?** It only suspends it, so it counts again
  if the signer is qualified again that day.
- **Should revoking a stolen token undo more than its signatures?** It doesn't. The stations that
  it opened stay open, and its checks, readings and cleared faults stand.
- **Should a refused reading restart the count?** It doesn't, so a gust that's malformed, or a
  sensor's error code such as 9999, goes unnoticed if good readings come within ten minutes.
- **Is ten minutes too long a gap for a short calm period?** It's the same for every period. With
  a period of two minutes, a station can open though its latest reading is nine minutes old.
- **Should a station's record show all that bears on it?** `?station=` has its checks, signatures,
  openings and shutdowns, and the faults, gusts and setup changes that stopped it. It leaves out a
  fault that came before that day's first check, the clearing of a fault, and a changed token that
  voided a signature. Those are only in the whole record.

## Rules that must always hold
1. No station is open while there's a fault on a section that it depends on, directly or through
   other stations.
2. No station opens until its whole checklist has been done, that day and since its last shutdown.
3. No station opens until the readings show calm for the whole required period. A gust over the
   limit or a gap in the readings restarts the count.
4. No station opens without the signatures of two different people who are both qualified at that
   moment, and nobody signs in another's name.
5. A signature or a permission never outlasts a fault, a gust, a shutdown or the day it was given.
6. Only the administrator decides who is qualified, what depends on what, and what counts as calm.
7. Everything that's done is in the record, with who did it, and the record is never rewritten.
8. A station's status agrees with what `open` would do at that moment.
9. No station is open during a gap in the readings, and a permit that a gap ended never comes back.
10. No station opens until the administrator has said when the day starts.

## Other rules
- A gap is more than ten minutes between two readings, or since the latest one.
- A gap shuts down every open station from the moment that it begins. A station that's closed keeps
  its checks and signatures, and checks done during the gap count.
- A gap makes no entry. The reading that ends it lists under `stopped` each station that it closed,
  unless that station's day is over, or a check, shutdown, fault or new layout has touched it since.
  A fault, layout or lower limit during the gap doesn't list it, since it had nothing left to lose.
- A reading is timed when it arrives. It's 0 to 1,000 m/s, rounded up to two decimals, and one
  exactly at the limit is calm. The time since the latest reading doesn't count toward the calm.
- A gust shuts down every open station. A station that's still closed keeps its checks.
- Lowering the limit restarts the count, and is a gust if the latest reading is over the new limit.
  Raising it excuses no earlier gust. It has up to two decimals, and the calm period is 1 to 1,440
  minutes.
- A fault voids the checks of the stations that it blocks, and they take no new ones until it's
  cleared. Clearing it reopens nothing.
- Supervisors can sign only when all else is ready.
- A supervisor may do all that an operator does, and may sign for checks that they did themselves.
  The administrator can't check, log, report, sign, open or shut down.
- A signature doesn't count while its signer isn't qualified, and is void once their token is
  replaced or revoked. Neither closes a station that's already open.
- Revoking a token also ends the qualification. A person's name and role never change.
- Shutting down a station that's closed voids its checks and signatures so far.
- A new layout shuts down each station whose checklist it changes, or whose sections it changes,
  directly or through others. It can't remove a section that has an open fault.
- A day starts at a time in UTC that the administrator sets. It doesn't follow summer time, so
  choose an hour when nothing runs.
- Until it's set, `GET /day` gives null, and `day_not_set` is each closed station's first obstacle.
  A check, a signature or an opening there gets 409 `day_not_set`, before any other 409.
- In data from an earlier release, the start is set only if the record shows that it was. Its being
  unset closes no station, and nor does a gap that had ended before the upgrade.
- A new start of the day applies to a station from the next time that it starts its checks afresh.
- The machine's clock is trusted. While it's up to a minute behind the record's latest entry, reads
  and writes act as if time stood still at that entry, even after a restart. That's no gap, and
  closes nothing. Setting it further back, to before the latest reading, is a gap.
  Setting it back into an earlier day revives that day's permits only if no reading has been logged
  since.
- Data that's restored from a backup, or whose journal is cut short, lacks the latest faults and
  shutdowns, and may show as open a station that they closed.
- No quota limits a caller's writes or idempotency keys, since it could refuse a gust.
- Faults, gusts and shutdowns are saved from a reserve when the disk is full. If one still can't be
  saved, its sender gets an error and the station may still show as open.
- A name is 1 to 40 lower-case letters, digits or hyphens, and a remark is up to 4,000 bytes. A line
  has up to 100 stations and 200 sections, and a checklist has 1 to 100 items.
