import server/scenarios { move_clock }
import /src/scenes { admin, clear, do_checks, line, report, set_up_line, with_server }

with scenarios

test "the crew works through a station's checklist" {
  with_server(() => {
    oli = set_up_line().oli
    expect admin().post("/stations/valley/checks/brakes", "").status() == 403
    expect oli.post("/stations/valley/checks/brakes", "").status() == 201
    expect oli.post("/stations/valley/checks/brakes", "").text_at("error") == "already_checked"
    expect oli.post("/stations/valley/checks/lights", "").status() == 404
    expect oli.post("/stations/nowhere/checks/brakes", "").status() == 404

    valley = oli.get("/stations/valley")
    expect valley.text_at("checks_done.brakes.by") == "oli"
    expect valley.json_at("checks_left") == `["doors"]`
    expect oli.get("/stations").json_at("stations.1.checks_left") == `["brakes"]`
  })
}

test "checks last until the next day starts" {
  with_server(() => {
    oli = set_up_line().oli
    expect admin().put("/day", `{"starts_at_utc":"03:00"}`).status() == 201
    do_checks(oli, "lake")
    move_clock(17h)
    expect oli.get("/stations/lake").int_at("checks_left.size") == 0
    move_clock(1h)
    expect oli.get("/stations/lake").int_at("checks_left.size") == 1
  })
}

test "a fault blocks the stations that depend on it, and their checks have to be done again" {
  with_server(() => {
    crew = set_up_line()
    for station in ["valley", "middle", "peak", "lake"] { do_checks(crew.oli, station) }
    fault = report(crew.oli, "lower")
    expect fault.json_at("event.stopped") == `["middle","peak","valley"]`
    expect crew.oli.get("/stations/peak").json_at("faulty_sections") == `["lower"]`
    expect crew.oli.post("/stations/peak/checks/brakes", "").text_at("error") == "fault"

    _ = clear(crew.sue, fault)
    expect crew.oli.get("/stations/peak").json_at("checks_left") == `["brakes"]`
    expect crew.oli.get("/stations/lake").json_at("checks_left") == `[]`
  })
}

test "a new layout stops just the stations whose checklists or sections it changes" {
  with_server(() => {
    oli = set_up_line().oli
    for station in ["valley", "middle", "peak", "lake"] { do_checks(oli, station) }
    (was, now, stopped) = each(
      ("", "", `[]`),
      (`"doors"`, `"doors", "lights"`, `["valley"]`),
      (`"sections": []`, `"sections": ["spur"]`, `["middle","peak"]`),
      (`"lake"`, `"pond"`, `["lake"]`),
    )

    changed = if was == "" { copy line } else { line.replace(was, now) }
    expect admin().put("/layout", changed).json_at("event.stopped") == stopped
  })
}
