// The routes for the time at which each day starts, which the administrator sets.
import json { Json }
import time { TimeOfDay }
import server/http { Request, Response, SignedIn, Staff }
import server/verbs { Verbs }
import ./record { confirm }
import /src/access
import /src/model/events { DayStartSet }
import /src/state { database, write }

pub fn add_routes(edit router: http.Router<Text>) {
  router.read("GET /day", show_day_start)
  router.write("PUT /day", set_day_start)
}

data DayView { starts_at_utc: TimeOfDay? }
DayView is Json { writes_null = true }

fn show_day_start(_: SignedIn<Text>) -> DayView {
  state = database.state()
  DayView { starts_at_utc: if state.is_day_set() { state.day_start } else { none } }
}

data DayStart is Json { starts_at_utc: TimeOfDay }

fn set_day_start(caller: Staff<Text>, request: Request, new: DayStart) -> Response {
  write(request, caller, (state, tx) => {
    access.check_administrator(tx)
    state.day_start = new.starts_at_utc
    state.day_start_entry = state.next_entry_number()
    stopped = state.stop_other_days(state.time_of(tx))
    confirm(edit state, tx, :day_start_set(DayStartSet {
      starts_at_utc: new.starts_at_utc,
      stopped,
    }))
  })
}
