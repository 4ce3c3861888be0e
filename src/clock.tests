// What a step back of the machine's clock does. gaps.tests has a step that's long enough to be a
// gap.
import server/scenarios { kill, move_clock, start, wait }
import ./scenes { do_checks, is_open, log_wind, opens, with_line, with_open, with_ready }

with scenarios

test "a small step back of the clock is no gap, in a status or for an opening" {
  with_open(:long, ["peak"], crew => {
    crew.prepare(["valley"])
    move_clock(-30s)
    if each(false, true) {
      kill()
      start([])
    }

    expect crew.oli.get("/wind").text_at("condition") == "calm" and is_open("peak")
    expect crew.oli.get("/stations/valley").json_at("obstacles") == `[]`
    expect opens(crew.oli, "valley").status() == 200 and is_open("valley")

    expect log_wind(crew.oli, 4).json_at("event.stopped") == `[]`
    expect crew.oli.get("/wind").text_at("condition") == "calm" and is_open("peak")
  })
}

test "a status and an opening agree after two small steps back, with a restart between" {
  with_ready(:long, ["lake"], crew => {
    move_clock(-50s)
    kill()
    start([])
    expect log_wind(crew.oli, 3).status() == 201
    move_clock(-50s)
    expect crew.oli.get("/stations/lake").json_at("obstacles") == `["wind_not_calm"]`
    expect opens(crew.oli, "lake").status() == 409
  })
}

test "a status and an opening agree if the clock steps back just after old keys are cleared" {
  with_line(:long, crew => {
    _ = log_wind(crew.oli.with_header("idempotency-key", "yesterday"), 3)
    move_clock(24h - 12m)
    crew.prepare(["lake"])

    // The key expires just as the readings go stale.
    move_clock(10m)
    wait(20s)
    move_clock(-40s)
    expect crew.oli.get("/stations/lake").json_at("obstacles") == `[]`
    expect opens(crew.oli, "lake").status() == 200
  })
}

test "setting the clock back doesn't revive a permission once the next day's readings have begun" {
  with_open(:long, ["lake"], crew => {
    oli = crew.oli
    do_checks(oli, "peak")
    move_clock(16h)
    _ = log_wind(oli, 3)
    move_clock(-2h)
    expect not is_open("lake") and oli.get("/stations/peak").json_at("checks_done") == `{}`
  })
}
