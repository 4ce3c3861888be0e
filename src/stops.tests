// The service can't tell a retry from a new stop, so it carries out each one that it's sent.
import server/scenarios
import ./scenes {
  admin, clear, is_open, log_at, opens, report, shuts_down, stopped_by, with_both_ready,
}

with scenarios

test "a shutdown under a key that was used before closes the station again" {
  with_both_ready(crew => {
    keyed = crew.oli.with_header("idempotency-key", "stop-peak")
    expect opens(crew.oli, "peak").status() == 200
    first = shuts_down(keyed, "peak")
    crew.open_up("peak")

    again = shuts_down(keyed, "peak")
    expect again.status() == 201 and not is_open("peak")
    expect again.int_at("number") == first.int_at("number") + 5
    expect keyed.post("/stations/peak/shutdown", `{"reason":"ice"}`).status() == 201
  })
}

test "a fault under a key that was used before is another fault" {
  with_both_ready(crew => {
    keyed = crew.oli.with_header("idempotency-key", "f1")
    expect opens(crew.oli, "peak").status() == 200
    first = report(keyed, "upper")
    expect clear(crew.sue, first).status() == 201
    crew.open_up("peak")

    again = report(keyed, "upper")
    expect again.status() == 201 and not is_open("peak") and stopped_by(again) == `["peak"]`
    expect again.int_at("event.fault") > first.int_at("event.fault")
    expect stopped_by(report(keyed, "upper")) == `[]`
    expect admin().get("/faults").int_at("faults.size") == 2
  })
}

test "a reading that's sent twice under one key is recorded once" {
  with_both_ready(crew => {
    keyed = crew.oli.with_header("idempotency-key", "r1")
    first = log_at(keyed, "base")
    expect first.status() == 201 and log_at(keyed, "base").body == first.body
    expect admin().get("/record").int_at("entries.0.number") == first.int_at("number")
  })
}
