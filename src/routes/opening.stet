// The routes that take a station through its round. Those whose body may be left out take it twice,
// for the reason that `read_if_sent` gives.
import error
import json { Json }
import server/http { Request, Response, SignedIn }
import server/rules
import server/saved_state { Tx }
import server/verbs { Verbs }
import ./inputs { NoFields, check_no_fields, check_no_query, read_if_sent }
import ./record { confirm }
import ./status { Status, status_of }
import /src/access
import /src/model/events { CheckDone, Opened, Remark, ShutDown, Signed }
import /src/model/names { Name }
import /src/model/rounds { Mark, Obstacle, Permit, Round }
import /src/safety
import /src/state { State, write }

pub fn add_routes(edit router: http.Router<Text>) {
  router.write("POST /stations/:station/checks/:item", complete_check)
  router.write("POST /stations/:station/signatures", sign)
  router.write("POST /stations/:station/open", open)

  // A shutdown has to count even if its sender hangs up.
  router.with(http.Options { slow: :finish }, group => {
    group.write("POST /stations/:station/shutdown", shut_down)
  })
}

table refusal(obstacle: Obstacle) -> error.Error {
  :day_not_set        => error.conflict("the administrator hasn't said when the day starts", code: "day_not_set")
  :fault              => error.conflict("a section that the station depends on has a fault", code: "fault")
  :checks_unfinished  => error.conflict("the checklist isn't finished", code: "checks_unfinished")
  :wind_not_calm      => error.conflict("the readings don't show enough calm", code: "wind_not_calm")
  :signatures_missing => error.conflict("two qualified people must sign", code: "signatures_missing")
}

fn complete_check(
  caller: SignedIn<Text>,
  request: Request,
  station: Name,
  item: Name,
  body: http.Body,
  fields: http.Later<NoFields>,
) -> Response {
  check_no_query(request)
  check_no_fields(body, fields)
  write(request, caller, (state, tx) => {
    access.check_crew(state, tx)
    if not error.found(state.layout.stations.get(station)).checklist.has(item) {
      fail error.not_found("that isn't on the station's checklist")
    }

    now = state.time_of(tx)
    var round = state.current_round(station, now)
    if round.permit is none and not state.is_day_set() { fail refusal(:day_not_set) }

    // A check that's made before a repair says nothing about the line after it.
    if state.is_blocked(station) { fail refusal(:fault) }

    if round.checks.has(item) {
      fail error.conflict("that check has been done", code: "already_checked")
    }

    round.checks[item] = Mark { at: now, by: tx.user_id }
    state.rounds.put(station, round)
    confirm(edit state, tx, :check_done(CheckDone { station, item }))
  })
}

// A signature says that the station is ready, so it can't be given in advance.
fn sign(
  caller: SignedIn<Text>,
  request: Request,
  station: Name,
  body: http.Body,
  fields: http.Later<NoFields>,
) -> Response {
  check_no_query(request)
  check_no_fields(body, fields)
  write(request, caller, (state, tx) => {
    access.check_qualified(state, tx)
    now = state.time_of(tx)
    var round = state.current_round(station, now)
    if round.permit is not none {
      fail error.conflict("the station is open", code: "already_open")
    }

    for obstacle in state.obstacles(station, now) {
      if obstacle is not :signatures_missing { fail refusal(obstacle) }
    }

    if round.signatures.has(tx.user_id) {
      fail error.conflict("you have already signed", code: "already_signed")
    }

    round.signatures[tx.user_id] = now
    state.rounds.put(station, round)
    confirm(edit state, tx, :signed(Signed { station }))
  })
}

type PermitMinutes = Int where 1 <= it <= 1440

data Opening is Json { minutes: PermitMinutes? }

// This ignores idempotency keys, since a stored reply could say "open" after a gust had closed the
// station. It's safe to repeat anyway: a station that's open stays as it is.
fn open(
  caller: SignedIn<Text>,
  request: Request,
  station: Name,
  body: http.Body,
  opening: http.Later<Opening>,
) -> Response {
  check_no_query(request)
  minutes = read_if_sent(body, opening)?.minutes
  write(request, rules.caller(caller).ignore_idempotency_key(), (state, tx) => {
    access.check_crew(state, tx)
    http.json_of(200, open_station(edit state, tx, station, minutes, state.time_of(tx)))
  })
}

fn open_station(
  edit state: State,
  tx: Tx,
  station: Name,
  minutes: PermitMinutes?,
  now: Moment,
) -> Status {
  // The rules would be kept if no station ever opened, so this says that one that's ready does.
  claim if safety.may_open(old state, station, now) { succeeds }
  claim if succeeds {
    result.open and status.is_accurate(result, state, station, now)
  }

  // It's refused just if the station's status shows an obstacle.
  claim if status_of(old state, station, now) returns shown {
    succeeds == shown.obstacles.is_empty()
  }

  // A new permit runs for just the minutes that were asked for, or to the end of its day if that's
  // sooner. One that's already running is left as it is.
  claim if succeeds and result.permit is some(permit) {
    was = (old state).current_round(station, now)
    if was.permit is not none {
      identical(state.rounds.row(station), old state.rounds.row(station))
    } else if minutes is some(count) {
      permit.at == now and permit.until == min(now + 1m * count, was.day.end())
    } else {
      permit.at == now and permit.until == was.day.end()
    }
  }

  var round = state.current_round(station, now)
  if round.permit is none {
    if state.obstacles(station, now).first() is some(obstacle) { fail refusal(obstacle) }
    [first, second, ..] = state.qualified_signers(round, now) else panic("there's no obstacle")
    round.permit = Permit { at: now, by: tx.user_id, signers: (first, second) }
    round.minutes_end = minutes.map(count => now + 1m * count)
    _ = state.write_down(tx, :opened(Opened {
      station,
      signers: (first, second),
      until: round.end(),
    }))

    state.rounds.put(station, round)
  }

  status_of(state, station, now)
}

data Shutdown is Json { reason: Remark }

// This ignores idempotency keys, since the station may have reopened since the key was last used.
fn shut_down(
  caller: SignedIn<Text>,
  request: Request,
  station: Name,
  shutdown: Shutdown,
) -> Response {
  write(request, rules.caller(caller).ignore_idempotency_key(), (state, tx) => {
    access.check_crew(state, tx)
    if not state.layout.stations.has(station) { fail error.not_found("there's no such station") }
    tx.allow_when_full()
    state.shut_down(station)
    confirm(edit state, tx, :shut_down(ShutDown { station, reason: shutdown.reason }))
  })
}
