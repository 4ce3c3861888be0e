// A check, a signature, an opening and a repair each bring a station nearer to carrying passengers,
// so none is taken from a request that may have meant something else.
import server/scenarios
import ./scenes { admin, is_open, shuts_down, stopped_by, with_both_ready }

with scenarios

fn newest_entry() -> Int { admin().get("/record").int_at("entries.0.number") }

test "a check that failed isn't done, and a refusal to sign isn't a signature" {
  with_both_ready(crew => {
    shutdown = shuts_down(crew.oli, "valley").int_at("number")
    check = "/stations/valley/checks/brakes"
    expect crew.oli.post(check, `{"passed":false,"note":"door 2 sticks"}`).status() == 400
    expect crew.oli.post(check, `{"passed":false}`).status() == 400
    expect crew.oli.post("{check}?passed=false", "").status() == 400
    expect crew.oli.post(check, `{}`).status() == 201

    expect crew.sue.post("/stations/valley/signatures", `{"approve":false}`).status() == 400
    expect crew.sue.post("/stations/valley/signatures?approve=false", "").status() == 400
    expect crew.oli.get("/stations/valley").json_at("signatures") == `[]`
    expect newest_entry() == shutdown + 1
  })
}

test "minutes in the query open nothing" {
  with_both_ready(crew => {
    (peak, newest) = (crew.oli.get("/stations/peak").body, newest_entry())
    expect crew.oli.post("/stations/peak/open?minutes=30", "").status() == 400
    expect not is_open("peak") and crew.oli.get("/stations/peak").body == peak
    expect newest_entry() == newest
  })
}

test "a query doesn't keep a fault from being reported, but does keep it from being cleared" {
  with_both_ready(crew => {
    reported = crew.oli.post("/sections/upper/faults?x=1", `{"description":"a broken strand"}`)
    expect reported.status() == 201 and stopped_by(reported) == `["peak"]`

    fault = reported.int_at("event.fault")
    repair = crew.sue.post("/sections/upper/faults/{fault}/clear?ok=false", `{"note":"spliced"}`)
    expect repair.status() == 400 and crew.oli.get("/faults").int_at("faults.0.fault") == fault
    expect newest_entry() == reported.int_at("number")
  })
}
