import json
import server/scenarios { kill, start }
import /src/scenes {
  Line, admin, base, both, do_checks, hire, is_open, log_at, long_line, report, set_anemometers,
  stopped_by, summit, with_line, with_open, with_server,
}

with scenarios

test "the administrator records the layout, and it outlasts a crash" {
  with_server(() => {
    oli = hire("oli", "operator")
    expect oli.put("/layout", long_line).status() == 403
    expect admin().put("/layout", long_line).status() == 201
    kill()
    start([])
    expect oli.get("/layout").json_at("stations.peak.stations") == `["middle"]`
  })
}

test "a layout that could hide a dependency or skip the checks is refused" {
  with_server(() => {
    (right, wrong) = each(
      (`"stations": ["middle"]`, `"stations": ["midle"]`),
      (`"sections": ["upper"]`, `"sections": ["uper"]`),
      (`"sections": ["upper"], `, ""),
      (`"checklist": ["brakes"]`, `"checklist": []`),
      (`"lake": {`, `"peak": {`),
    )

    expect long_line.contains(right)
    expect admin().put("/layout", long_line.replace(right, wrong)).status() == 400
    expect admin().get("/layout").json_at("stations") == `{}`
  })
}

test "the layout shows its anemometers" {
  with_server(() => {
    expect set_anemometers([base, summit]).status() == 201
    kill()
    start([])
    shown = admin().get("/layout")
    expect shown.json_at("anemometers.base") == `{"sections":["lower"]}`
    expect shown.json_at("anemometers.summit") == `{"sections":["upper"],"limit_mps":12.00}`
    expect admin().put("/layout", shown.body).status() == 201
  })
}

test "anemometers have to watch every section, and no others" {
  with_server(() => {
    (other, code) = each(("lower", "unwatched_section"), ("uper", "unknown_dependency"))
    reply = set_anemometers([base, summit.replace("upper", other)])
    expect reply.status() == 400 and reply.text_at("error") == code
    expect admin().get("/layout").json_at("stations") == `{}`
  })
}

test "an anemometer needs a proper name, a section and a possible limit" {
  with_server(() => {
    for mast in [
      `"Mast":{"sections":["upper"]}`,
      `"base":{"sections":["upper"]}`,
      `"mast":{}`,
      `"mast":{"sections":[]}`,
      `"mast":{"sections":["upper"],"limit_mps":-1}`,
      `"mast":{"sections":["upper"],"limit_mps":1000.01}`,
      `"mast":{"sections":["upper"],"limit_mps":12.001}`,
      `"mast":{"sections":["upper"],"limit":12}`,
    ] {
      expect set_anemometers([base, summit, mast]).status() == 400
    }
  })
}

test "a line has up to 50 anemometers" {
  with_server(() => {
    (count, status) = each((50, 201), (51, 400))
    masts = List.filled_by(count - 1, i => summit.replace("summit", "mast-{i}"))
    expect set_anemometers([base, masts.join(",")]).status() == status
  })
}

test "a layout with no anemometers is shown and recorded without them" {
  with_server(() => {
    bare =
      `{"sections":[],"stations":{"depot":{"sections":[],"stations":[],"checklist":["brakes"]}}}`
    expect admin().put("/layout", bare).json_at("event.layout") == bare
    expect admin().get("/layout").body == bare
  })
}

test "a station that comes to depend on another is shut down, and shares its anemometers" {
  with_open(:watched, both, crew => {
    circle = Line.watched.layout.replace(`"stations": []`, `"stations": ["peak"]`)
    expect stopped_by(admin().put("/layout", circle)) == `["valley"]` and is_open("peak")
    expect crew.oli.get("/stations/valley").json_at("anemometers")
      == `{"base":"calm","summit":"calm"}`
    crew.open_up("valley")
    expect stopped_by(log_at(crew.oli, "summit", "13")) == `["peak","valley"]`
  })
}

test "a station that leaves the layout is shut down, and comes back with nothing" {
  with_open(:watched, both, crew => {
    var layout = json.decode<Layout>(Line.watched.layout)
    expect layout.stations.swap_remove("peak") is not none
    removal = admin().put("/layout", json.encode(layout))
    expect stopped_by(removal) == `["peak"]` and crew.oli.get("/stations/peak").status() == 404
    expect crew.oli.get("/record?station=peak").json_at("entries.0") == removal.body

    expect stopped_by(set_anemometers([base, summit])) == `[]`
    expect not is_open("peak") and is_open("valley")
    expect crew.oli.get("/stations/peak").json_at("obstacles")
      == `["checks_unfinished","signatures_missing"]`
  })
}

test "a new layout stops just the stations whose checklists or sections it changes" {
  with_line(:long, crew => {
    oli = crew.oli
    for station in ["valley", "middle", "peak", "lake"] { do_checks(oli, station) }
    (was, now, stopped) = each(
      ("", "", `[]`),
      (`"doors"`, `"doors", "lights"`, `["valley"]`),
      (`"sections": []`, `"sections": ["spur"]`, `["middle","peak"]`),
      (`"lake"`, `"pond"`, `["lake"]`),
    )

    changed = if was == "" { copy long_line } else { long_line.replace(was, now) }
    expect admin().put("/layout", changed).json_at("event.stopped") == stopped
  })
}

test "an open station closes if a new layout puts a faulty section behind it" {
  with_open(:long, ["peak"], crew => {
    _ = report(crew.oli, "spur")
    _ = admin()
      .put("/layout", long_line.replace(`"sections": ["lower"]`, `"sections": ["lower", "spur"]`))
    expect not is_open("peak")
  })
}
