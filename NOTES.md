# Notes

## Open questions
SPEC.md is silent on these. Each says what the service does for now.

- **Should a gap in the wind readings close a station that's already open?** It doesn't. The gap
  stops any station from opening, and an open station's status shows that the readings are stale.
- **Should shutting one station down close those that depend on it?** It doesn't, and a station may
  open while one that it depends on is closed. Only faults travel along dependencies, so two
  stations may depend on each other.
- **Is the wind measured in one place?** There's one series of readings and one limit for the whole
  line. A gust closes every station, but a silent anemometer isn't noticed while another reports.
- **Who clears a fault?** One supervisor who is currently qualified.
- **When is "each morning"?** A day starts at a time in UTC that the administrator sets, and at
  00:00 UTC until they do. It doesn't follow summer time, so choose an hour when nothing runs.

## Rules that must always hold
1. No station is open while there's a fault on a section that it depends on, directly or through
   other stations.
2. No station opens until its whole checklist has been done, that day and since its last shutdown.
3. No station opens until the readings show calm for the whole required period. A gust over the
   limit or a gap in the readings restarts the count.
4. No station opens without the signatures of two different people who are both qualified at that
   moment, and nobody signs in another's name.
5. A signature or a permission never outlasts a fault, a gust, a shutdown or the day it was given.
6. Only the administrator decides who is qualified, what depends on what, and what counts as calm.
7. Everything that's done is in the record, with who did it, and the record is never rewritten.
