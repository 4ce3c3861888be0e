import json
import server/scenarios { kill, move_clock, start, wait }
import /src/scenes {
  Crew, Stop, admin, both, clear, do_checks, hire, hire_signer, is_open, log_wind, long_line, opens,
  qualify_until, report, set_up_without_day_start, set_wind_limit, shuts_down, signs, start_days_at,
  stopped_by, with_line, with_open, with_ready, with_server,
}

with scenarios

test "the crew works through a station's checklist" {
  with_line(:long, crew => {
    oli = crew.oli
    expect admin().post("/stations/valley/checks/brakes", "").status() == 403
    expect oli.post("/stations/valley/checks/brakes", "").status() == 201
    expect oli.post("/stations/valley/checks/brakes", "").text_at("error") == "already_checked"
    expect oli.post("/stations/valley/checks/lights", "").status() == 404
    expect oli.post("/stations/nowhere/checks/brakes", "").status() == 404

    valley = oli.get("/stations/valley")
    expect valley.text_at("checks_done.brakes.by") == "oli"
    expect valley.json_at("checks_left") == `["doors"]`
    expect oli.get("/stations").json_at("stations.1.checks_left") == `["brakes"]`
  })
}

test "checks last until the next day starts" {
  with_line(:long, crew => {
    oli = crew.oli
    expect admin().put("/day", `{"starts_at_utc":"03:00"}`).status() == 201
    do_checks(oli, "lake")
    move_clock(17h)
    expect oli.get("/stations/lake").int_at("checks_left.size") == 0
    move_clock(1h)
    expect oli.get("/stations/lake").int_at("checks_left.size") == 1
  })
}

test "a fault blocks the stations that depend on it, and their checks have to be done again" {
  with_line(:long, crew => {
    for station in ["valley", "middle", "peak", "lake"] { do_checks(crew.oli, station) }
    fault = report(crew.oli, "lower")
    expect fault.json_at("event.stopped") == `["middle","peak","valley"]`
    expect crew.oli.get("/stations/peak").json_at("faulty_sections") == `["lower"]`
    expect crew.oli.post("/stations/peak/checks/brakes", "").text_at("error") == "fault"

    _ = clear(crew.sue, fault)
    expect crew.oli.get("/stations/peak").json_at("checks_left") == `["brakes"]`
    expect crew.oli.get("/stations/lake").json_at("checks_left") == `[]`
  })
}

test "a new layout stops just the stations whose checklists or sections it changes" {
  with_line(:long, crew => {
    oli = crew.oli
    for station in ["valley", "middle", "peak", "lake"] { do_checks(oli, station) }
    (was, now, stopped) = each(
      ("", "", `[]`),
      (`"doors"`, `"doors", "lights"`, `["valley"]`),
      (`"sections": []`, `"sections": ["spur"]`, `["middle","peak"]`),
      (`"lake"`, `"pond"`, `["lake"]`),
    )

    changed = if was == "" { copy long_line } else { long_line.replace(was, now) }
    expect admin().put("/layout", changed).json_at("event.stopped") == stopped
  })
}

test "a qualified supervisor signs once, and only when all else is ready" {
  with_line(:long, crew => {
    Crew { oli, sue, .. } = crew
    fault = report(oli, "spur")
    expect signs(sue, "lake").text_at("error") == "fault"
    _ = clear(sue, fault)
    expect signs(sue, "lake").text_at("error") == "checks_unfinished"
    do_checks(oli, "lake")
    expect signs(sue, "lake").text_at("error") == "wind_not_calm"
    crew.log_calm()

    for other in [oli, admin(), hire("lea", "supervisor")] {
      expect signs(other, "lake").status() == 403
    }

    expect signs(sue, "lake").status() == 201
    expect signs(sue, "lake").text_at("error") == "already_signed"
    expect oli.get("/stations/lake").json_at("obstacles") == `["signatures_missing"]`
  })
}

test "signatures lapse if a fault or a gust follows, even once it has passed" {
  with_ready(:long, ["peak"], crew => {
    expect crew.oli.get("/stations/peak").json_at("obstacles") == `[]`
    stop = each(Stop.fault, Stop.gust, Stop.lower_limit)
    reply = crew.stop_peak(stop)
    expect stopped_by(reply) == `["peak"]`
    if stop is :fault { expect clear(crew.sue, reply).status() == 201 }
    if stop is :lower_limit { _ = set_wind_limit(15) }

    crew.log_calm()
    do_checks(crew.oli, "peak")
    expect crew.oli.get("/stations/peak").json_at("obstacles") == `["signatures_missing"]`
    expect crew.oli.get("/stations/peak").json_at("signatures") == `[]`
  })
}

test "a signature is void once the token that gave it is changed" {
  with_ready(:long, ["lake"], crew => {
    expect admin().call(each("POST", "DELETE"), "/people/sue/token", "").status() == 201
    lake = crew.oli.get("/stations/lake")
    expect lake.int_at("signatures.size") == 1 and lake.text_at("signatures.0.by") == "sam"
  })
}

test "a station opens on two signatures, once, and until its day ends" {
  with_line(:long, crew => {
    crew.log_calm()
    do_checks(crew.oli, "lake")
    _ = signs(crew.sue, "lake")
    expect opens(crew.oli, "lake").text_at("error") == "signatures_missing"
    _ = signs(crew.sam, "lake")
    expect opens(admin(), "lake").status() == 403 and not is_open("lake")

    opened = opens(crew.oli, "lake")
    expect opened.json_at("permit.signers") == `["sue","sam"]`
    expect opened.text_at("permit.until") == "2027-03-02T00:00:00.000Z"
    expect opens(crew.sue, "lake").json_at("permit") == opened.json_at("permit")
    expect admin().get("/record?kind=opened").int_at("entries.size") == 1
    expect signs(hire_signer("lea"), "lake").text_at("error") == "already_open"

    expect start_days_at("00:00").status() == 201
    crew.stay_calm(14h)
    expect is_open("lake")
    crew.stay_calm(1h)
    expect not is_open("lake") and opens(crew.oli, "lake").text_at("error") == "checks_unfinished"
  })
}

test "both signers have to be qualified at the moment of opening" {
  with_line(:long, crew => {
    _ = qualify_until("sue", "2027-03-01T09:05:00Z")
    crew.prepare(["lake"])
    if each(true, false) { wait(3m) } else { _ = admin().delete("/people/sue/qualification") }
    expect opens(crew.oli, "lake").text_at("error") == "signatures_missing"

    _ = signs(hire_signer("lea"), "lake")
    expect opens(crew.oli, "lake").json_at("permit.signers") == `["sam","lea"]`
  })
}

test "a gap after the signatures holds the opening up until it has been calm again" {
  with_ready(:long, ["lake"], crew => {
    move_clock(11m)
    expect opens(crew.oli, "lake").text_at("error") == "wind_not_calm"
    _ = log_wind(crew.oli, 3)
    expect opens(crew.oli, "lake").text_at("error") == "wind_not_calm"
    crew.log_calm()
    expect opens(crew.oli, "lake").status() == 200
  })
}

test "a fault closes the stations that depend on it, and clearing it reopens none" {
  with_open(:long, ["valley", "middle", "peak", "lake"], crew => {
    _ = clear(crew.sue, report(crew.oli, "upper"))
    expect not is_open("peak") and is_open("middle") and is_open("valley")
    _ = clear(crew.sue, report(crew.oli, "lower"))
    expect not is_open("middle") and not is_open("valley") and is_open("lake")
  })
}

test "an open station closes if a new layout puts a faulty section behind it" {
  with_open(:long, ["peak"], crew => {
    _ = report(crew.oli, "spur")
    _ = admin()
      .put("/layout", long_line.replace(`"sections": ["lower"]`, `"sections": ["lower", "spur"]`))
    expect not is_open("peak")
  })
}

test "after a gust or a shutdown, everything has to be done again" {
  with_open(:long, ["lake"], crew => {
    stop = if each(true, false) { log_wind(crew.oli, 16) } else { shuts_down(crew.oli, "lake") }
    expect stop.status() == 201 and not is_open("lake")
    crew.log_calm()
    expect crew.oli.get("/stations/lake").json_at("obstacles")
      == `["checks_unfinished","signatures_missing"]`
    crew.prepare(["lake"])
    expect opens(crew.oli, "lake").status() == 200
  })
}

test "a gust counts even if its speed has many decimals" {
  with_open(:long, ["lake"], crew => {
    crew.prepare(["peak"])

    // This is 100 km/h, as a program prints it.
    expect crew.oli.post("/wind/readings", `{"speed_mps":27.77777777777778}`).status() == 201
    expect not is_open("lake") and opens(crew.oli, "peak").text_at("error") == "wind_not_calm"
  })
}

test "a repeated request to open never gets an old permission" {
  with_ready(:long, ["lake"], crew => {
    retrying = crew.oli.with_header("idempotency-key", "morning")
    expect opens(retrying, "lake").status() == 200
    _ = log_wind(crew.oli, 16)
    expect opens(retrying, "lake").status() == 409
  })
}

test "setting the clock back doesn't revive a permission once the next day's readings have begun" {
  with_open(:long, ["lake"], crew => {
    oli = crew.oli
    do_checks(oli, "peak")
    move_clock(16h)
    _ = log_wind(oli, 3)
    move_clock(-2h)
    expect not is_open("lake") and oli.get("/stations/peak").json_at("checks_done") == `{}`
  })
}

test "a small step back of the clock is no gap, in a status or for an opening" {
  with_open(:long, ["peak"], crew => {
    crew.prepare(["valley"])
    move_clock(-30s)
    if each(false, true) {
      kill()
      start([])
    }

    expect crew.oli.get("/wind").text_at("condition") == "calm" and is_open("peak")
    expect crew.oli.get("/stations/valley").json_at("obstacles") == `[]`
    expect opens(crew.oli, "valley").status() == 200 and is_open("valley")

    expect log_wind(crew.oli, 4).json_at("event.stopped") == `[]`
    expect crew.oli.get("/wind").text_at("condition") == "calm" and is_open("peak")
  })
}

test "nothing is checked, signed or opened until the administrator says when the day starts" {
  with_server(() => {
    crew = set_up_without_day_start(:short)
    crew.log_calm()
    Crew { oli, sue, .. } = crew
    for reply in [
      oli.post("/stations/peak/checks/brakes", ""),
      signs(sue, "peak"),
      opens(oli, "peak"),
    ] {
      expect reply.status() == 409 and reply.text_at("error") == "day_not_set"
    }

    expect oli.get("/day").json_at("starts_at_utc") == "null"
    expect oli.get("/stations/peak").json_at("obstacles")
      == `["day_not_set","checks_unfinished","signatures_missing"]`
    expect signs(oli, "peak").status() == 403 and opens(admin(), "peak").status() == 403
    expect signs(sue, "nowhere").status() == 404 and opens(oli, "nowhere").status() == 404
    expect log_wind(oli, 4).status() == 201 and shuts_down(oli, "peak").status() == 201

    expect start_days_at("00:00").status() == 201
    expect oli.get("/day").text_at("starts_at_utc") == "00:00:00"
    crew.open_up("peak")
  })
}

test "a status and an opening agree after two small steps back, with a restart between" {
  with_ready(:long, ["lake"], crew => {
    move_clock(-50s)
    kill()
    start([])
    expect log_wind(crew.oli, 3).status() == 201
    move_clock(-50s)
    expect crew.oli.get("/stations/lake").json_at("obstacles") == `["wind_not_calm"]`
    expect opens(crew.oli, "lake").status() == 409
  })
}

test "a status and an opening agree if the clock steps back just after old keys are cleared" {
  with_line(:long, crew => {
    _ = log_wind(crew.oli.with_header("idempotency-key", "yesterday"), 3)
    move_clock(24h - 12m)
    crew.prepare(["lake"])

    // The key expires just as the readings go stale.
    move_clock(10m)
    wait(20s)
    move_clock(-40s)
    expect crew.oli.get("/stations/lake").json_at("obstacles") == `[]`
    expect opens(crew.oli, "lake").status() == 200
  })
}

test "a shutdown needs a reason of up to 4,000 bytes, which the record keeps whole" {
  with_ready(:watched, both, crew => {
    expect opens(crew.oli, "peak").status() == 200
    longest = "é".repeat(2000)
    for (reason, status) in [
      (" ", 400),
      ("x".repeat(4001), 400),
      ("é".repeat(2001), 400),
      (copy longest, 201),
    ] {
      body = json.object().put("reason", reason).finish()
      expect crew.oli.post("/stations/peak/shutdown", body).status() == status
      expect is_open("peak") == (status == 400)
    }

    expect admin().get("/record").text_at("entries.0.event.reason") == longest
  })
}
