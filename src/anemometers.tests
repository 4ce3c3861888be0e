// What each anemometer does to the stations. The valley relies on base, and the peak on base and
// summit. Each scene is set up by 09:05.
import tasks
import server/scenarios { kill, main_host, move_clock, start }
import ./scenes {
  Crew, Line, admin, base, both, do_checks, has_lost_everything, is_open, log_at, log_wind, opens,
  set_anemometers, set_wind_limit, signs, stopped_by, summit, with_line, with_open, with_ready,
  with_server,
}

with scenarios

fn wind_at(station: Str) -> Text { admin().get("/stations/{station}").text_at("wind") }

fn anemometers_of(station: Str) -> Text {
  admin().get("/stations/{station}").json_at("anemometers")
}

// An anemometer's condition and limit, as `GET /wind` shows them.
fn shown(anemometer: Str) -> Text {
  (wind, path) = (admin().get("/wind"), "anemometers.{anemometer}")
  wind.text_at("{path}.condition") + " under " + wind.json_at("{path}.limit_mps")
}

test "a gust stops just the stations that rely on its anemometer, by that one's limit" {
  with_open(:watched, both, crew => {
    expect log_at(crew.oli, "summit", "12").json_at("event.gust") == "false"
    gust = log_at(crew.oli, "summit", "12.01")
    expect gust.text_at("event.anemometer") == "summit" and gust.json_at("event.gust") == "true"
    expect stopped_by(gust) == `["peak"]`
    calm = log_at(crew.oli, "base", "13")
    expect calm.json_at("event.gust") == "false" and stopped_by(calm) == `[]`
    expect is_open("valley") and wind_at("valley") == "calm"
    expect anemometers_of("valley") == `{"base":"calm"}`
    expect has_lost_everything("peak") and wind_at("peak") == "gust"

    move_clock(1m)
    expect log_at(crew.oli, "summit").status() == 201
    do_checks(crew.oli, "peak")
    early = signs(crew.sue, "peak")
    expect early.status() == 409 and early.text_at("error") == "wind_not_calm"

    move_clock(5m)
    expect log_at(crew.oli, "summit").status() == 201
    crew.open_up("peak")
    expect stopped_by(log_at(crew.oli, "base", "15.01")) == `["peak","valley"]`
  })
}

test "a silent anemometer closes its stations, which the next reading from anywhere lists" {
  with_open(:watched, both, crew => {
    move_clock(5m)
    expect stopped_by(log_at(crew.oli, "base")) == `[]`
    move_clock(6m)
    if each(false, true) {
      kill()
      start([])
    }

    expect is_open("valley") and has_lost_everything("peak") and wind_at("peak") == "stale"
    expect anemometers_of("peak") == `{"base":"calm","summit":"stale"}`
    wind = crew.oli.get("/wind")
    expect wind.text_at("condition") == "stale" and wind.json_at("latest") == "null"

    expect stopped_by(log_at(crew.oli, "base")) == `["peak"]`
    expect admin().get("/record?station=peak").text_at("entries.0.event.anemometer") == "base"
    expect stopped_by(log_at(crew.oli, "summit")) == `[]`
    expect has_lost_everything("peak") and wind_at("peak") == "settling" and is_open("valley")
  })
}

test "a gust voids the signatures of just the closed stations that rely on its anemometer" {
  with_ready(:watched, both, crew => {
    expect stopped_by(log_at(crew.oli, "summit", "13")) == `["peak"]`
    peak = crew.oli.get("/stations/peak")
    expect peak.text_at("checks_done.brakes.by") == "oli"
    expect peak.json_at("obstacles") == `["wind_not_calm","signatures_missing"]`
    expect opens(crew.oli, "valley").status() == 200
  })
}

test "a reading or a layout that doesn't fit the anemometers changes nothing" {
  with_open(:watched, both, crew => {
    record = admin().get("/record").body
    for (reply, status, code) in [
      (log_wind(crew.oli, 30), 400, "anemometer_missing"),
      (log_at(crew.oli, "mast", "30"), 404, "not_found"),
      (log_at(crew.oli, "Summit", "30"), 404, "not_found"),
      (log_at(crew.oli, "", "30"), 404, "not_found"),
      (set_anemometers([base]), 400, "unwatched_section"),
      (set_anemometers([base, summit.replace("upper", "uper")]), 400, "unknown_dependency"),
    ] {
      expect reply.status() == status and reply.text_at("error") == code
    }

    for (client, status) in [(scenarios.anonymous(), 401), (admin(), 403)] {
      expect log_wind(client, 30).status() == status and log_at(client, "mast").status() == status
    }

    expect is_open("valley") and is_open("peak") and admin().get("/record").body == record
  })
}

test "a policy or a layout restarts the count of just the anemometers whose limit it lowers" {
  with_open(:watched, both, _ => {
    expect stopped_by(set_wind_limit(13, calm_minutes: 5)) == `[]`
    expect is_open("valley") and wind_at("valley") == "settling"
    expect shown("base") == "settling under 13.00" and shown("summit") == "calm under 12.00"

    expect stopped_by(set_anemometers([base, summit.replace("12", "3")])) == `["peak"]`
    expect is_open("valley") and has_lost_everything("peak") and wind_at("peak") == "gust"
    expect shown("summit") == "gust under 3.00"

    expect stopped_by(set_anemometers([base, summit.replace("12", "20")])) == `[]`
    expect is_open("valley") and has_lost_everything("peak") and wind_at("peak") == "settling"
    expect shown("summit") == "settling under 13.00"
  })
}

const mast = `"mast":{"sections":["upper"]}`

test "an anemometer that's new or put back has no readings, and shuts its stations down" {
  with_open(:watched, both, _ => {
    expect stopped_by(set_anemometers([base, summit, mast])) == `["peak"]`
    expect is_open("valley") and has_lost_everything("peak") and wind_at("peak") == "stale"
    expect anemometers_of("peak") == `{"base":"calm","summit":"calm","mast":"stale"}`

    for upper in [mast, summit] {
      expect stopped_by(set_anemometers([base, upper])) == `[]`
      expect is_open("valley") and wind_at("valley") == "calm" and wind_at("peak") == "stale"
    }

    expect shown("summit") == "stale under 12.00"
    expect admin().get("/wind").json_at("anemometers.summit.latest") == "null"
  })
}

const base_on_both = `"base":{"sections":["lower","upper"]}`

fn Crew.is_held_by_wind(self, station: Str) -> Bool {
  reply = signs(@sue, station)
  reply.status() == 409 and reply.text_at("error") == "wind_not_calm"
}

test "anemometers that swap sections keep their latest readings, but not their calm" {
  with_open(:watched, both, crew => {
    move_clock(1m)
    expect stopped_by(log_at(crew.oli, "base", "30")) == `["peak","valley"]`
    swapped = set_anemometers([base.replace("lower", "upper"), summit.replace("upper", "lower")])
    expect stopped_by(swapped) == `[]`
    expect shown("base") == "gust under 15.00" and shown("summit") == "settling under 12.00"
    wind = admin().get("/wind")
    expect wind.json_at("anemometers.summit.calm_since") == "null"
    expect wind.text_at("anemometers.summit.latest.at").starts_with("2027-03-01T09:05")

    do_checks(crew.oli, "valley")
    for pause in [4m, 5m] {
      expect crew.is_held_by_wind("valley")
      expect crew.log_after(pause) == []
    }

    crew.open_up("valley")
  })
}

test "an anemometer that takes over a section in a gust has to show calm there" {
  with_open(:watched, both, crew => {
    move_clock(1m)
    expect stopped_by(log_at(crew.oli, "summit", "30")) == `["peak"]`
    expect stopped_by(set_anemometers([base_on_both])) == `[]`
    expect is_open("valley") and wind_at("valley") == "settling"

    do_checks(crew.oli, "peak")
    for pause in [4m, 5m] {
      expect crew.is_held_by_wind("peak")
      move_clock(pause)
      expect stopped_by(log_at(crew.oli, "base")) == `[]`
    }

    crew.open_up("peak")
  })
}

test "gaining a section restarts a count and voids nothing, and losing one restarts nothing" {
  with_ready(:watched, both, crew => {
    move_clock(1m)
    expect stopped_by(set_anemometers([base_on_both, summit])) == `[]`
    expect anemometers_of("peak") == `{"base":"settling","summit":"calm"}`
    for station in ["valley", "peak"] {
      expect admin().get("/stations/{station}").json_at("obstacles") == `["wind_not_calm"]`
    }

    for pause in [4m, 5m] { expect crew.log_after(pause) == [] }
    wind = admin().get("/wind").body
    for lower in [base_on_both, base] {
      expect stopped_by(set_anemometers([lower, summit])) == `[]`
      expect admin().get("/wind").body == wind
    }

    for station in ["valley", "peak"] { expect opens(crew.oli, station).status() == 200 }
  })
}

test "a station that depends on no section relies on every anemometer" {
  with_open(:watched, both, crew => {
    depot = `"depot": { "sections": [], "stations": [], "checklist": ["brakes"] }, "peak":`
    longer = Line.watched.layout.replace(`"peak":`, depot)
    expect stopped_by(admin().put("/layout", longer)) == `[]`
    expect anemometers_of("depot") == `{"base":"calm","summit":"calm"}`
    crew.open_up("depot")
    expect stopped_by(log_at(crew.oli, "summit", "13")) == `["depot","peak"]` and is_open("valley")
  })
}

test "each anemometer shows its own readings, and the line has none" {
  with_line(:watched, crew => {
    crew.log_calm()
    oli = crew.oli
    wind = oli.get("/wind")
    expect wind.text_at("condition") == "calm" and wind.json_at("policy.limit_mps") == "15.00"
    expect wind.json_at("calm_since") == "null" and wind.json_at("latest") == "null"

    at = log_at(oli, "summit", "13").json_at("at")
    gusty = oli.get("/wind")
    expect gusty.text_at("condition") == "gust"
    expect gusty.json_at("anemometers.summit.latest") == "\{\"at\":{at},\"speed_mps\":13.00\}"
    expect gusty.json_at("anemometers.summit.calm_since") == "null"
    expect gusty.text_at("anemometers.base.calm_since").starts_with("2027-03-01T09:00")
    expect gusty.json_at("anemometers.base.latest.speed_mps") == "4.00"
  })
}

test "with no policy, an anemometer's own limit isn't in force" {
  with_server(() => {
    expect set_anemometers([base, summit]).status() == 201
    expect log_at(scenes.hire("oli", "operator"), "summit", "30").json_at("event.gust") == "false"
    expect shown("summit") == "no_policy under null" and wind_at("peak") == "no_policy"
    expect admin().get("/wind").text_at("condition") == "no_policy"
  })
}

test "a silent anemometer isn't calm again when a clock that was set back reaches its last reading" {
  with_open(:watched, both, crew => {
    move_clock(-30m)
    for _ in 0..7 {
      expect log_at(crew.oli, "base").status() == 201
      move_clock(5m)
    }

    expect anemometers_of("peak") == `{"base":"calm","summit":"settling"}`
    do_checks(crew.oli, "peak")
    expect signs(crew.sue, "peak").text_at("error") == "wind_not_calm"
  })
}

test "a summit gust that comes just as both stations open leaves only the valley open" {
  with_ready(:watched, both, crew => {
    statuses = simulate(only: [], () => tasks.map_index(4, i => match i {
      0 => opens(crew.sue, "peak").status()
      1 => log_at(crew.oli, "summit", "13").status()
      2 => log_at(crew.oli, "base").status()
      else => opens(crew.sam, "valley").status()
    }))

    expect statuses is [200 | 409, 201, 201, 200]
    expect is_open("valley") and not is_open("peak") and wind_at("peak") == "gust"
  })
}

test "a gust by an anemometer's own limit is saved even when the disk is full" {
  with_open(:watched, both, crew => {
    main_host().edit_disk(disk => disk.free_bytes = 0)
    expect log_at(crew.oli, "base", "13").status() == 507
    reply = if each(true, false) {
      log_at(crew.oli, "summit", "13")
    } else {
      set_anemometers([base, summit.replace("12", "3")])
    }

    expect stopped_by(reply) == `["peak"]` and not is_open("peak")
  })
}
