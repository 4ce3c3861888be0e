// The routes for faults on sections.
import error
import json { Json }
import server/http { Request, Response, SignedIn }
import server/rules
import server/verbs { Verbs }
import /src/access
import /src/model/events { FaultCleared, FaultReported, Remark }
import /src/model/names { Name }
import /src/state { database, Fault, write }
import ./inputs { check_no_query }
import ./paging { PageSize }
import ./record { confirm }

pub fn add_routes(edit router: http.Router<Text>) {
  router.read("GET /faults", list_faults)
  router.write("POST /sections/:section/faults/:fault/clear", clear_fault)

  // A fault has to count even if its reporter hangs up, and however large the layout is.
  router.with(http.Options { slow: :finish, cpu: 2s }, group => {
    group.write("POST /sections/:section/faults", report_fault)
  })
}

data Wanted is http.Query { from: Text = "", limit: PageSize = 50 }
data FaultView { section: Text, fault: Int, at: Moment, by: Text, description: Text }

data Faults { faults: List<FaultView>, next: Text? }
Faults is Json { writes_null = true }

fn list_faults(_: SignedIn<Text>, request: Request, wanted: Wanted) -> Faults {
  database.read(request, state => {
    page = state.faults.all().page(wanted.from, wanted.limit, ((section, fault), row) => {
      some(FaultView { section, fault, at: row.at, by: row.by, description: row.description })
    })

    Faults { faults: page.items, next: page.next }
  })
}

data Report is Json { description: Remark }

// This ignores idempotency keys, since a retry can't be told from a new fault.
fn report_fault(
  caller: SignedIn<Text>,
  request: Request,
  section: Name,
  report: Report,
) -> Response {
  write(request, rules.caller(caller).ignore_idempotency_key(), (state, tx) => {
    access.check_crew(state, tx)
    if not state.layout.sections.has(section) { fail error.not_found("there's no such section") }

    tx.allow_when_full()

    // A fault is known by the number of the entry that reports it.
    fault = state.next_entry_number()
    now = state.time_of(tx)
    description = report.description
    state.faults.insert((section, fault), Fault { at: now, by: tx.user_id, description })
    stopped = state.stop_blocked_stations(now)
    confirm(edit state, tx, :fault_reported(FaultReported { section, fault, description, stopped }))
  })
}

data Repair is Json { note: Remark }

fn clear_fault(
  caller: SignedIn<Text>,
  request: Request,
  section: Name,
  fault: Int,
  repair: Repair,
) -> Response {
  check_no_query(request)
  write(request, caller, (state, tx) => {
    access.check_qualified(state, tx)
    if not state.faults.has((section, fault)) { fail error.not_found("there's no such open fault") }
    state.faults.remove((section, fault))
    confirm(edit state, tx, :fault_cleared(FaultCleared { section, fault, note: repair.note }))
  })
}
