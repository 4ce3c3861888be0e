// The routes that take a station through its round.
import error
import json { Json }
import time { TimeOfDay }
import server/http { Request, Response, SignedIn, Staff }
import server/verbs { Verbs }
import ./record { confirm }
import /src/access
import /src/model/events { CheckDone, DayStartSet, Signed }
import /src/model/names { Name }
import /src/model/rounds { Mark, Obstacle }
import /src/state { database }

pub fn add_routes(edit router: http.Router<Text>) {
  router.read("GET /day", show_day_start)
  router.write("PUT /day", set_day_start)
  router.write("POST /stations/:station/checks/:item", complete_check)
  router.write("POST /stations/:station/signatures", sign)
}

data DayStart is Json { starts_at_utc: TimeOfDay }

fn show_day_start(_: SignedIn<Text>) -> DayStart {
  DayStart { starts_at_utc: database.state().day_start }
}

// Rounds that are under way keep their days, so this can't lengthen a permission.
fn set_day_start(caller: Staff<Text>, request: Request, new: DayStart) -> Response {
  database.write(request, caller, (state, tx) => {
    access.check_administrator(tx)
    state.day_start = new.starts_at_utc
    confirm(edit state, tx, :day_start_set(DayStartSet { starts_at_utc: new.starts_at_utc }))
  })
}

table refusal(obstacle: Obstacle) -> error.Error {
  :fault              => error.conflict("a section that the station depends on has a fault", code: "fault")
  :checks_unfinished  => error.conflict("the checklist isn't finished", code: "checks_unfinished")
  :wind_not_calm      => error.conflict("the readings don't show enough calm", code: "wind_not_calm")
  :signatures_missing => error.conflict("two qualified people must sign", code: "signatures_missing")
}

fn complete_check(caller: SignedIn<Text>, request: Request, station: Name, item: Name) -> Response {
  database.write(request, caller, (state, tx) => {
    access.check_crew(state, tx)
    if not error.found(state.layout.stations.get(station)).checklist.has(item) {
      fail error.not_found("that isn't on the station's checklist")
    }

    // A check that's made before a repair says nothing about the line after it.
    if state.is_blocked(station) { fail refusal(:fault) }

    var round = state.current_round(station, tx.now)
    if round.checks.has(item) {
      fail error.conflict("that check has been done", code: "already_checked")
    }

    round.checks[item] = Mark { at: tx.now, by: tx.user_id }
    state.rounds.put(station, round)
    confirm(edit state, tx, :check_done(CheckDone { station, item }))
  })
}

// A signature says that the station is ready, so it can't be given in advance.
fn sign(caller: SignedIn<Text>, request: Request, station: Name) -> Response {
  database.write(request, caller, (state, tx) => {
    access.check_qualified(state, tx)
    for obstacle in state.obstacles(station, tx.now) {
      if obstacle is not :signatures_missing { fail refusal(obstacle) }
    }

    var round = state.current_round(station, tx.now)
    if round.signatures.has(tx.user_id) {
      fail error.conflict("you have already signed", code: "already_signed")
    }

    round.signatures[tx.user_id] = tx.now
    state.rounds.put(station, round)
    confirm(edit state, tx, :signed(Signed { station }))
  })
}
