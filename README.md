# Cable car opening authority

An HTTP service that gives cable car stations permission to carry passengers, and keeps the record.
A station opens when no section that it depends on has a fault, its checklist is done, the wind has
been calm for long enough, and two qualified supervisors have signed. It stays open until a fault, a
gust, a shutdown or the end of the day. NOTES.md has the finer rules and the open questions.

## Running it

    stet build
    export ADMIN_TOKEN=$(openssl rand -hex 32)
    tmp/main &

It listens on 127.0.0.1:8080 and keeps its data in data/. HOST, PORT and DATA change that. Put it
behind TLS if it's reached from another machine. This takes a station through its first morning:

    call() { curl -sS -X "$2" "127.0.0.1:8080$3" -H "Authorization: Bearer $1" ${4:+--json} ${4:+"$4"}; echo; }
    hire() { call $ADMIN_TOKEN POST /people "{\"name\":\"$1\",\"role\":\"$2\"}" | sed 's/.*"token":"\([^"]*\)".*/\1/'; }

    OLI=$(hire oli operator) SUE=$(hire sue supervisor) SAM=$(hire sam supervisor)
    call $ADMIN_TOKEN PUT /people/sue/qualification '{"until":"2040-01-01T00:00:00Z"}'
    call $ADMIN_TOKEN PUT /people/sam/qualification '{"until":"2040-01-01T00:00:00Z"}'
    call $ADMIN_TOKEN PUT /wind/policy '{"limit_mps":15,"calm_minutes":1}'
    call $ADMIN_TOKEN PUT /layout '{"sections":["lower","upper"],"stations":{
      "valley":{"sections":["lower"],"stations":[],"checklist":["brakes","doors"]},
      "peak":{"sections":["upper"],"stations":["valley"],"checklist":["brakes"]}}}'

    call $OLI POST /stations/peak/checks/brakes
    call $OLI POST /wind/readings '{"speed_mps":4.5}'
    sleep 61
    call $OLI POST /wind/readings '{"speed_mps":5}'
    call $SUE POST /stations/peak/signatures
    call $SAM POST /stations/peak/signatures
    call $OLI POST /stations/peak/open    # "open":true

    call $OLI POST /sections/lower/faults '{"description":"a broken strand"}'
    call $OLI GET /stations/peak          # "open":false, since the peak depends on the valley
    call $OLI GET '/record?station=peak'

## Routes
Every route but `GET /healthz` needs a bearer token. The *crew* is the operators and supervisors.

| Route | Who | Body, or what it shows |
|-|-|-|
| `POST /people` | administrator | `name`, and `role`: `operator` or `supervisor`. Shows their token, once |
| `POST`, `DELETE /people/:name/token` | administrator | Replaces or revokes it |
| `PUT`, `DELETE /people/:name/qualification` | administrator | `until`, for a PUT |
| `PUT /layout` | administrator | The whole layout, as above |
| `PUT /wind/policy` | administrator | `limit_mps`, `calm_minutes` |
| `PUT /day` | administrator | `starts_at_utc`, such as `"03:00"` |
| `POST /wind/readings` | crew | `speed_mps` |
| `POST /sections/:section/faults` | crew | `description`. Shows the `fault` number |
| `POST /sections/:section/faults/:fault/clear` | qualified supervisor | `note` |
| `POST /stations/:station/checks/:item` | crew | |
| `POST /stations/:station/signatures` | qualified supervisor | |
| `POST /stations/:station/open` | crew | Shows the station's status |
| `POST /stations/:station/shutdown` | crew | `reason` |
| `GET /stations`, `/stations/:station` | everyone | `open`, its `permit` or `obstacles`, its checks and its signatures |
| `GET /wind` | everyone | `condition`: `no_policy`, `gust`, `stale`, `settling` or `calm` |
| `GET /layout`, `/day` | everyone | What was last set |
| `GET /people`, `/faults` | everyone | The people, and the open faults, in pages |
| `GET /record` | everyone | Newest first, in pages. `?station=peak` or `?kind=wind_logged` narrows it |

- A write answers 201 with its entry in the record, and can be retried under an `idempotency-key`
  header. `open` answers 200, and is decided afresh each time.
- A refusal looks like `{"error":"wind_not_calm","message":"…"}`. A station that isn't ready gets 409
  with `fault`, `checks_unfinished`, `wind_not_calm` or `signatures_missing`.
- A page has up to `?limit=` rows (50, or at most 200). Pass its `next` as `?from=` for the rest.

## What's proved
These hold for every route, given that sign-in, the store and the machine's clock work:
- A station that depends on a faulty section, directly or through any number of others, has no
  permit, signatures or checks. While the latest reading is a gust, none has a permit or signatures.
- A permit is given only if the station's whole checklist was done that day, the wind is calm, and
  two different people signed that day who are both qualified at that moment.
- A check or a signature is added only in the caller's own name. So one that has lapsed never comes
  back unless it's given again, and none is carried into another day. Nor is a permit.
- Only the administrator changes people, the layout, the wind policy or the start of the day, and
  only a qualified supervisor clears a fault.
- Every change adds an entry to the record in the caller's name, and no entry is edited or removed.

It's also proved that the wind counts as calm only if the readings span the whole period, with none
over the limit, no gap of over ten minutes, and the latest at most ten minutes old.

## What's only tested
- That the routes save the reading or the fault that was sent, and that replies and the record's
  entries say what happened. That includes showing a station as closed once its day is over.
- That a shutdown closes the station and voids its checks and signatures.
- That a station which is ready does open. Generated days are compared with a plain model.
- Tokens, which crew routes refuse the administrator, races, crashes, a full disk, and the largest
  layout.
