# Cable car opening authority

This HTTP service gives cable car stations permission to carry passengers, and keeps the record. An
administrator describes the line and its people. The *crew*, who are the operators and supervisors,
do the checks, log the wind and report faults. A *section* is a stretch of cable between stations.

A station opens when no section that it depends on has a fault, its checklist is done, the wind has
been calm for long enough, and two qualified supervisors have signed. Its *permit* lasts until a
fault, a gust, a gap in the wind readings, a shutdown, the end of the minutes that it was opened for
or the end of the day. Nothing opens until the administrator has said when the day starts.

NOTES.md has the finer rules, and AGENTS.md says where things are in the code.

## Running it
The examples on this page run in order, in one bash shell, starting with no data.

    stet build
    export ADMIN_TOKEN=$(openssl rand -hex 32)
    tmp/main 2> server.log &
    sleep 1

It listens on 127.0.0.1:8080 and keeps its data in data/. HOST, PORT and DATA change that. Put it
behind TLS if it's reached from another machine.

First the administrator adds the people, and describes the line:

    call() { curl -sS -X "$2" "127.0.0.1:8080$3" -H "Authorization: Bearer $1" ${4:+--json} ${4:+"$4"}; echo; }
    hire() { call $ADMIN_TOKEN POST /people "{\"name\":\"$1\",\"role\":\"$2\"}" | sed 's/.*"token":"\([^"]*\)".*/\1/'; }

    OLI=$(hire oli operator) SUE=$(hire sue supervisor) SAM=$(hire sam supervisor)
    call $ADMIN_TOKEN PUT /people/sue/qualification '{"until":"2040-01-01T00:00:00Z"}'
    call $ADMIN_TOKEN PUT /people/sam/qualification '{"until":"2040-01-01T00:00:00Z"}'
    call $ADMIN_TOKEN PUT /day '{"starts_at_utc":"03:00"}'
    call $ADMIN_TOKEN PUT /wind/policy '{"limit_mps":15,"calm_minutes":1}'
    call $ADMIN_TOKEN PUT /layout '{"sections":["lower","upper"],"stations":{
      "valley":{"sections":["lower"],"stations":[],"checklist":["brakes","doors"]},
      "peak":{"sections":["upper"],"stations":["valley"],"checklist":["brakes"]}}}'

Then, each morning, the crew checks a station, logs a minute of calm, signs and opens it:

    get_peak_ready() {
      call $OLI POST /stations/peak/checks/brakes
      call $OLI POST /wind/readings '{"speed_mps":4.5}'
      sleep 61
      call $OLI POST /wind/readings '{"speed_mps":5}'
      call $SUE POST /stations/peak/signatures
      call $SAM POST /stations/peak/signatures
    }

    get_peak_ready
    call $OLI POST /stations/peak/open

The last reply is the station's status, which `GET /stations/peak` also shows:

```json
{
  "station": "peak",
  "open": true,
  "permit": {
    "at": "2027-01-07T08:13:04.736Z",
    "by": "oli",
    "signers": ["sue", "sam"],
    "until": "2027-01-08T03:00:00.000Z"
  },
  "obstacles": [],
  "faulty_sections": [],
  "wind": "calm",
  "anemometers": {},
  "checks_done": { "brakes": { "at": "2027-01-07T08:12:03.678Z", "by": "oli" } },
  "checks_left": [],
  "signatures": [
    { "at": "2027-01-07T08:13:04.716Z", "by": "sue", "qualified": true },
    { "at": "2027-01-07T08:13:04.726Z", "by": "sam", "qualified": true }
  ]
}
```

Look for `"open":true`, and for the permit's `until`. A station that's closed has a null `permit`,
and `obstacles` lists all that it still lacks.

A fault on the lower section closes the peak too, since the peak depends on the valley:

    FAULT=$(call $OLI POST /sections/lower/faults '{"description":"a broken strand"}' | sed 's/.*"fault":\([0-9]*\).*/\1/')
    call $OLI GET /stations/peak    # "open":false, and "fault" is its first obstacle
    call $OLI GET '/record?station=peak'
    call $SUE POST /sections/lower/faults/$FAULT/clear '{"note":"spliced"}'

## Opening for a set time
The crew can say how long a station will run, from 1 to 1,440 minutes. The fault voided the peak's
checks and signatures, so it needs them again first:

    get_peak_ready
    call $OLI POST /stations/peak/open '{"minutes":480}'

- The permit's `until` says when it ends. That's never later than the end of the station's day.
- With no body, `{}` or a null `minutes`, it runs to the end of the day. Any other body gets 400.
- From `until` on, the station is closed, and needs all of its checks and signatures again. That
  makes no entry.
- Opening a station that's already open leaves its permit as it is.

## Changing the day's start
The start is a time in UTC, and doesn't follow summer time, so choose an hour when nothing runs.
Setting it shuts down each station whose day under way began at another time of day, and the entry
lists under `stopped` those that lost a permit, a signature or a check. So change it when nothing
runs.

## Anemometers
The line above has a single series of readings. To judge each station by the wind on its own
sections, add anemometers to the layout, and name one in each reading:

    call $ADMIN_TOKEN PUT /layout '{"sections":["lower","upper"],"stations":{
      "valley":{"sections":["lower"],"stations":[],"checklist":["brakes","doors"]},
      "peak":{"sections":["upper"],"stations":["valley"],"checklist":["brakes"]}},
      "anemometers":{"base":{"sections":["lower"]},"summit":{"sections":["upper"],"limit_mps":12}}}'
    call $OLI POST /wind/readings '{"anemometer":"base","speed_mps":4}'
    call $OLI POST /wind/readings '{"anemometer":"summit","speed_mps":13}'
    call $OLI GET /stations/peak    # "anemometers":{"base":"settling","summit":"gust"}

- A station *relies on* each anemometer that watches a section it depends on, directly or through
  other stations. One that depends on no section relies on all of them. On a line with no
  anemometers, every station relies on the single series.
- Each has its own gusts, gaps and count of calm. Its limit is the lower of its own and the
  policy's.
- One that's given a section it didn't watch starts its count of calm again. Only losing sections
  restarts nothing.
- A layout gets 400 `unknown_dependency` if one watches an unknown section, or else 400
  `unwatched_section` if some section has none.
- A reading gets 400 `anemometer_missing` if it names none, and 404 if its name isn't in the layout.
- A station that gains or loses one is shut down. So adding the first ones closes the whole line,
  and every sender has to name its anemometer from then on.

## What it trusts
**The administrator** sees the tokens that they issue, and is trusted not to use them. With those
they could sign as two supervisors, and the record wouldn't show it.

**The machine's clock.** While it's up to a minute behind the record's latest entry, time stands
still at that entry, even after a restart, and nothing closes. Any further back, to before an
anemometer's latest reading, is a gap, which closes each open station that relies on it. Checks and
signatures given while the clock is ahead count on the day that it showed, even once it's put right.
So after correcting it, and before that day comes, shut those stations down or set the day's start
again.

Nothing is saved at the moment that something runs out, so a wrong clock, even by a small step, can
bring back:
- A permit that a gap ended, with its checks and signatures, if the time is again within the ten
  minutes after the latest reading. The clock may be set back to there, or reach it again after a
  long step back. The next reading in the gap, from any anemometer, ends that permit for good, so
  log one after changing the clock.
- A permit whose minutes were up, with its checks and signatures, if no reading has been logged
  since its `until`.
- An earlier day's checks and signatures, and its permits as above, if no reading has been logged
  since that day ended.
- A qualification that had run out.

## Routes
Every route but `GET /healthz` needs a bearer token.

| Route | Who | Body, or what it shows |
|-|-|-|
| `POST /people` | administrator | `name`, and `role`: `operator` or `supervisor`. Shows their token, once |
| `POST`, `DELETE /people/:name/token` | administrator | Replaces or revokes it |
| `PUT`, `DELETE /people/:name/qualification` | administrator | `until`, for a PUT |
| `PUT /layout` | administrator | The whole layout, as above |
| `PUT /wind/policy` | administrator | `limit_mps`, `calm_minutes` |
| `PUT /day` | administrator | `starts_at_utc`, such as `"03:00"` |
| `POST /wind/readings` | crew | `speed_mps`, and `anemometer` if the line has any |
| `POST /sections/:section/faults` | crew | `description`. Shows the `fault` number |
| `POST /sections/:section/faults/:fault/clear` | qualified supervisor | `note` |
| `POST /stations/:station/checks/:item` | crew | No body, or `{}` |
| `POST /stations/:station/signatures` | qualified supervisor | No body, or `{}` |
| `POST /stations/:station/open` | crew | `minutes`, or no body. Shows the station's status |
| `POST /stations/:station/shutdown` | crew | `reason` |
| `GET /stations`, `/stations/:station` | everyone | `open`, its `permit` or `obstacles`, its checks and its signatures. `anemometers` has the condition of each that it relies on, and `wind` the worst |
| `GET /wind` | everyone | `condition`, from worst to best: `no_policy`, `gust`, `stale`, `settling` or `calm`. `anemometers` has each one's `condition`, `calm_since`, `latest` and `limit_mps`. If there are any, the line has the worst condition, and its own `calm_since` and `latest` are null |
| `GET /layout`, `/day` | everyone | What was last set. `starts_at_utc` is null until then |
| `GET /people`, `/faults` | everyone | The people, and the open faults, in pages |
| `GET /record` | everyone | Newest first, in pages. `?station=peak` or `?kind=wind_logged` narrows it |

### Keys and retries
- A write answers 201 with its entry in the record, and can be retried under an `idempotency-key`
  header for a day. A token or a very large layout isn't sent again, so that retry gets 409
  `already_done`. `open` answers 200, and is decided afresh each time.
- A shutdown or a fault is carried out each time it's sent, with a new entry, whatever its key. So a
  fault that's sent again is a second fault, which has to be cleared too.
- Each new reading needs a new key, or none. One that repeats an earlier reading and its key gets
  that one's entry, and doesn't count, even if it's a gust.
- A request that's refused changes nothing. Send a gust, a fault or a shutdown until it gets 201.

### Readings, refusals and pages
- Report each anemometer's wind at least every five minutes. Over ten is a gap, and a reading is
  timed when its turn to be saved comes, which can be a while after it's sent.
- A check or a signature with any body but none or `{}` gets 400. So does a check, a signature, an
  opening or the clearing of a fault with any query parameter. If a check fails, don't send it.
- A refusal looks like `{"error":"wind_not_calm","message":"…"}`. A station that isn't ready gets
  409 with `day_not_set`, `fault`, `checks_unfinished`, `wind_not_calm` or `signatures_missing`.
- A page has up to `?limit=` rows (50, or at most 200). Pass its `next` as `?from=` for the rest.

## What's proved
The compiler proves the rules below, within these limits:
- They assume that sign-in, the store and the machine's clock work.
- They hold for data that this release has saved from empty. An earlier release's data is only
  tested, and data that was edited in some other way is neither proved nor tested.
- A gust, a fault or a shutdown means one that was saved. That the service accepts them is only
  tested.
- They go by the time that a change is given. That this is the clock's time is only tested.

**No route opens a station that isn't ready.**
- Signing and opening need the day's start to be set, the whole checklist done that day, no fault
  behind the station, and calm.
- Only a qualified supervisor signs, in their own name. Opening needs that day's signatures of two
  different people who are both still qualified.
- Calm means that the record shows it for the whole period, with no gust or gap, at each anemometer
  that the station relies on, since that one was last given a section. There's always at least one,
  or the single series.

**No route lets anything outlast what should end it.**
- A fault behind a station or a shutdown leaves it no permit, signatures or checks. So does a layout
  that changes its checklist, sections or anemometers, or a start of the day that isn't its own.
- A gust leaves no permit or signatures at the stations that rely on its anemometer, and a changed
  token leaves none of that person's signatures.
- A station that loses its permit starts again from nothing, and nothing is carried into another
  day. A permit's minutes never change, or pass to the next opening.
- A reading removes for good each permit that a gap has ended or that has run out.
- A gust or a gap takes nothing from a station that doesn't rely on that anemometer.

**Only the right people act, and the record says so.**
- Only the administrator changes the setup, only a qualified supervisor clears a fault, and only the
  crew checks, logs, reports, opens or shuts down. Nobody is removed or changes role.
- Each change adds one entry, in its caller's name, that says what was saved. No entry is edited or
  removed.
- Nothing changes that its entry doesn't say, with two exceptions. A changed token voids signatures
  without naming their stations, and what another day, a gap or a permit that ran out has left
  behind may be dropped.

**A status is right about whether the station is open.**
- It says `open` exactly when the station has a permit for the day under way that neither its
  `until` nor a gap has ended. The record then has that opening, and no later shutdown, gust or
  fault that bears on it.
- `open` finds a station not ready exactly when its status shows an obstacle, and opens one that's
  ready, in a wind that the service counts as calm. A request can still fail for its caller, its
  body or a full disk.
- A new permit runs for just the minutes that `open` was given, or to the end of its day if that's
  sooner or there were none. One that's already running is left as it is.

Many of these are also checked as each change is saved. src/rules.stet shows which are, and which
rest on their proofs alone.

## What's only tested
- **Requests and replies.** The tests check that a route reads and records what was sent, such as a
  speed, a reason or the minutes, and that it refuses a bad body, query or layout. They also cover
  the JSON of each reply, the rest of a status, paging and searching the record.
- **Accepting what's fair.** A gust, a fault or a shutdown is accepted even on a full disk or after
  a day of keyed readings, and a fault or a shutdown whatever its key. Calm readings do come to
  count as calm, and other fair requests are accepted.
- **The finer rules.** These include which changes restart a count of calm, what a gap leaves to a
  closed station, that a reading lists every station that it should, and that no station closes
  without cause. Generated days are compared with a plain model, refusal by refusal and status by
  status.
- **The clock.** A status and a write agree on the time after a step back, even across a restart,
  and a silent anemometer's count stays ended.
- **Upgrades.** An earlier release's data keeps its open stations, its readings and counts of calm,
  and the day's start if that was set.
- **Sign-in.** A new token differs from the old, and no later reply shows a token or its hash.
- **Hard conditions.** The tests try races, crashes, a full disk and the largest layout.
