import server/scenarios
import /src/scenes {
  admin, both, clear, do_checks, hire, hire_signer, is_open, long_line, report, stopped_by,
  with_line, with_open, with_server,
}

with scenarios

test "each fault stays open until a qualified supervisor clears it" {
  with_server(() => {
    _ = admin().put("/layout", long_line)
    (oli, sue, sam) = (hire("oli", "operator"), hire_signer("sue"), hire("sam", "supervisor"))
    (first, second) = (report(oli, "lower"), report(sam, "lower"))
    expect oli.get("/faults").int_at("faults.size") == 2

    for other in [oli, sam, admin()] { expect clear(other, first).status() == 403 }
    expect clear(sue, first).status() == 201
    expect clear(sue, first).status() == 404

    left = oli.get("/faults")
    expect left.int_at("faults.size") == 1 and left.text_at("faults.0.by") == "sam"
    expect left.int_at("faults.0.fault") == second.int_at("event.fault")
  })
}

test "a fault needs a known section, which then can't be dropped from the layout" {
  with_server(() => {
    _ = admin().put("/layout", long_line)
    oli = hire("oli", "operator")
    expect report(oli, "lowr").status() == 404
    expect report(oli, "spur").status() == 201
    expect admin().put("/layout", long_line.replace("spur", "branch")).text_at("error")
      == "open_fault"
  })
}

test "a station is blocked until each of its faults is cleared, under that fault's own section" {
  with_open(:watched, both, crew => {
    (first, second) = (report(crew.oli, "upper"), report(crew.oli, "upper"))
    expect stopped_by(first) == `["peak"]` and stopped_by(second) == `[]`

    elsewhere = "/sections/lower/faults/{first.int_at("event.fault")}/clear"
    expect crew.sue.post(elsewhere, `{"note":"spliced"}`).status() == 404
    expect clear(crew.sue, first).status() == 201
    check = crew.oli.post("/stations/peak/checks/brakes", "")
    expect check.status() == 409 and check.text_at("error") == "fault"

    expect clear(crew.sue, second).status() == 201 and is_open("valley")
    expect crew.oli.get("/stations/peak").json_at("obstacles")
      == `["checks_unfinished","signatures_missing"]`
  })
}

test "a fault blocks the stations that depend on it, and their checks have to be done again" {
  with_line(:long, crew => {
    for station in ["valley", "middle", "peak", "lake"] { do_checks(crew.oli, station) }
    fault = report(crew.oli, "lower")
    expect fault.json_at("event.stopped") == `["middle","peak","valley"]`
    expect crew.oli.get("/stations/peak").json_at("faulty_sections") == `["lower"]`
    expect crew.oli.post("/stations/peak/checks/brakes", "").text_at("error") == "fault"

    _ = clear(crew.sue, fault)
    expect crew.oli.get("/stations/peak").json_at("checks_left") == `["brakes"]`
    expect crew.oli.get("/stations/lake").json_at("checks_left") == `[]`
  })
}

test "a fault closes the stations that depend on it, and clearing it reopens none" {
  with_open(:long, ["valley", "middle", "peak", "lake"], crew => {
    _ = clear(crew.sue, report(crew.oli, "upper"))
    expect not is_open("peak") and is_open("middle") and is_open("valley")
    _ = clear(crew.sue, report(crew.oli, "lower"))
    expect not is_open("middle") and not is_open("valley") and is_open("lake")
  })
}
