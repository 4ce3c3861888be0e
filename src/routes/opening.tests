import json
import server/scenarios { wait }
import /src/scenes {
  Crew, Stop, admin, both, clear, do_checks, hire, hire_signer, is_open, log_wind, opens,
  qualify_until, report, set_wind_limit, shuts_down, signs, start_days_at, stopped_by, with_line,
  with_open, with_ready,
}

with scenarios

test "the crew works through a station's checklist" {
  with_line(:long, crew => {
    oli = crew.oli
    expect admin().post("/stations/valley/checks/brakes", "").status() == 403
    expect oli.post("/stations/valley/checks/brakes", "").status() == 201
    expect oli.post("/stations/valley/checks/brakes", "").text_at("error") == "already_checked"
    expect oli.post("/stations/valley/checks/lights", "").status() == 404
    expect oli.post("/stations/nowhere/checks/brakes", "").status() == 404

    valley = oli.get("/stations/valley")
    expect valley.text_at("checks_done.brakes.by") == "oli"
    expect valley.json_at("checks_left") == `["doors"]`
    expect oli.get("/stations").json_at("stations.1.checks_left") == `["brakes"]`
  })
}

test "a qualified supervisor signs once, and only when all else is ready" {
  with_line(:long, crew => {
    Crew { oli, sue, .. } = crew
    fault = report(oli, "spur")
    expect signs(sue, "lake").text_at("error") == "fault"
    _ = clear(sue, fault)
    expect signs(sue, "lake").text_at("error") == "checks_unfinished"
    do_checks(oli, "lake")
    expect signs(sue, "lake").text_at("error") == "wind_not_calm"
    crew.log_calm()

    for other in [oli, admin(), hire("lea", "supervisor")] {
      expect signs(other, "lake").status() == 403
    }

    expect signs(sue, "lake").status() == 201
    expect signs(sue, "lake").text_at("error") == "already_signed"
    expect oli.get("/stations/lake").json_at("obstacles") == `["signatures_missing"]`
  })
}

test "signatures lapse if a fault or a gust follows, even once it has passed" {
  with_ready(:long, ["peak"], crew => {
    expect crew.oli.get("/stations/peak").json_at("obstacles") == `[]`
    stop = each(Stop.fault, Stop.gust, Stop.lower_limit)
    reply = crew.stop_peak(stop)
    expect stopped_by(reply) == `["peak"]`
    if stop is :fault { expect clear(crew.sue, reply).status() == 201 }
    if stop is :lower_limit { _ = set_wind_limit(15) }

    crew.log_calm()
    do_checks(crew.oli, "peak")
    expect crew.oli.get("/stations/peak").json_at("obstacles") == `["signatures_missing"]`
    expect crew.oli.get("/stations/peak").json_at("signatures") == `[]`
  })
}

test "a station opens on two signatures, once, and until its day ends" {
  with_line(:long, crew => {
    crew.log_calm()
    do_checks(crew.oli, "lake")
    _ = signs(crew.sue, "lake")
    expect opens(crew.oli, "lake").text_at("error") == "signatures_missing"
    _ = signs(crew.sam, "lake")
    expect opens(admin(), "lake").status() == 403 and not is_open("lake")

    opened = opens(crew.oli, "lake")
    expect opened.json_at("permit.signers") == `["sue","sam"]`
    expect opened.text_at("permit.until") == "2027-03-02T00:00:00.000Z"
    expect opens(crew.sue, "lake").json_at("permit") == opened.json_at("permit")
    expect admin().get("/record?kind=opened").int_at("entries.size") == 1
    expect signs(hire_signer("lea"), "lake").text_at("error") == "already_open"

    expect start_days_at("00:00").status() == 201
    crew.stay_calm(14h)
    expect is_open("lake")
    crew.stay_calm(1h)
    expect not is_open("lake") and opens(crew.oli, "lake").text_at("error") == "checks_unfinished"
  })
}

test "both signers have to be qualified at the moment of opening" {
  with_line(:long, crew => {
    _ = qualify_until("sue", "2027-03-01T09:05:00Z")
    crew.prepare(["lake"])
    if each(true, false) { wait(3m) } else { _ = admin().delete("/people/sue/qualification") }
    expect opens(crew.oli, "lake").text_at("error") == "signatures_missing"

    _ = signs(hire_signer("lea"), "lake")
    expect opens(crew.oli, "lake").json_at("permit.signers") == `["sam","lea"]`
  })
}

test "after a gust or a shutdown, everything has to be done again" {
  with_open(:long, ["lake"], crew => {
    stop = if each(true, false) { log_wind(crew.oli, 16) } else { shuts_down(crew.oli, "lake") }
    expect stop.status() == 201 and not is_open("lake")
    crew.log_calm()
    expect crew.oli.get("/stations/lake").json_at("obstacles")
      == `["checks_unfinished","signatures_missing"]`
    crew.prepare(["lake"])
    expect opens(crew.oli, "lake").status() == 200
  })
}

test "a repeated request to open never gets an old permission" {
  with_ready(:long, ["lake"], crew => {
    retrying = crew.oli.with_header("idempotency-key", "morning")
    expect opens(retrying, "lake").status() == 200
    _ = log_wind(crew.oli, 16)
    expect opens(retrying, "lake").status() == 409
  })
}

test "a shutdown needs a reason of up to 4,000 bytes, which the record keeps whole" {
  with_ready(:watched, both, crew => {
    expect opens(crew.oli, "peak").status() == 200
    longest = "é".repeat(2000)
    for (reason, status) in [
      (" ", 400),
      ("x".repeat(4001), 400),
      ("é".repeat(2001), 400),
      (copy longest, 201),
    ] {
      body = json.object().put("reason", reason).finish()
      expect crew.oli.post("/stations/peak/shutdown", body).status() == status
      expect is_open("peak") == (status == 400)
    }

    expect admin().get("/record").text_at("entries.0.event.reason") == longest
  })
}
