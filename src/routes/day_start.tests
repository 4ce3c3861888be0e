// What the start of the day, and setting it, does to the stations. On the watched line, days start
// at 03:00, and the stations are ready at 09:05.
import tasks
import server/scenarios { main_host, move_clock }
import /src/scenes {
  Crew, admin, both, do_checks, has_lost_everything, is_open, log_at, log_wind, opens,
  set_up_without_day_start, shuts_down, signs, start_days_at, stopped_by, with_line, with_ready,
  with_server,
}

with scenarios

test "correcting the day's start doesn't let yesterday's signatures open a station" {
  with_ready(:watched, both, crew => {
    expect start_days_at("12:00").status() == 201
    expect shuts_down(crew.oli, "peak").status() == 201
    move_clock(4h - 5m)
    crew.log_calm()
    do_checks(crew.oli, "peak")
    expect start_days_at("03:00").status() == 201
    for signer in [crew.sue, crew.sam] { _ = signs(signer, "peak") }

    move_clock(20h - 5m)
    crew.log_calm()
    expect opens(crew.oli, "peak").status() == 409 and has_lost_everything("peak")
  })
}

test "setting the day's start shuts down the stations whose days began at another time" {
  with_ready(:watched, both, crew => {
    expect opens(crew.oli, "peak").status() == 200
    expect stopped_by(start_days_at("03:00")) == `[]` and is_open("peak")

    noon = start_days_at("12:00")
    expect stopped_by(noon) == `["peak","valley"]`
    for station in ["peak", "valley"] {
      expect admin().get("/record?station={station}").json_at("entries.0") == noon.body
      expect has_lost_everything(station)
    }

    move_clock(4h - 5m)
    crew.log_calm()
    do_checks(crew.oli, "peak")
    expect stopped_by(start_days_at("03:00")) == `["peak"]`
    early = signs(crew.sue, "peak")
    expect early.status() == 409 and early.text_at("error") == "checks_unfinished"
    crew.check_and_sign("peak")
    expect opens(crew.oli, "peak").text_at("permit.until") == "2027-03-02T03:00:00.000Z"
  })
}

test "checks that were made by a clock that was ahead don't outlast setting the day's start" {
  with_ready(:watched, both, crew => {
    move_clock(24h - 5m)
    crew.log_calm()
    crew.check_and_sign("peak")
    move_clock(-24h)
    expect stopped_by(start_days_at("03:00")) == `[]`
    move_clock(24h + 5m)
    crew.log_calm()
    expect has_lost_everything("peak")
  })
}

test "a station ends up closed if the day's start is changed just as it opens" {
  with_ready(:watched, both, crew => {
    replies = simulate(only: [], () => tasks.map_index(3, i => {
      if i == 1 { start_days_at("12:00") } else { opens(crew.oli, "peak") }
    }))

    expect stopped_by(replies[1]) == `["peak","valley"]` and has_lost_everything("peak")
    expect admin().get("/record").json_at("entries.0") == replies[1].body
  })
}

test "a new start of the day is saved even when the disk is full" {
  with_ready(:watched, both, crew => {
    expect opens(crew.oli, "peak").status() == 200
    main_host().edit_disk(disk => disk.free_bytes = 0)
    expect log_at(crew.oli, "base").status() == 507
    expect stopped_by(start_days_at("12:00")) == `["peak","valley"]` and not is_open("peak")
  })
}

test "nothing is checked, signed or opened until the administrator says when the day starts" {
  with_server(() => {
    crew = set_up_without_day_start(:short)
    crew.log_calm()
    Crew { oli, sue, .. } = crew
    for reply in [
      oli.post("/stations/peak/checks/brakes", ""),
      signs(sue, "peak"),
      opens(oli, "peak"),
    ] {
      expect reply.status() == 409 and reply.text_at("error") == "day_not_set"
    }

    expect oli.get("/day").json_at("starts_at_utc") == "null"
    expect oli.get("/stations/peak").json_at("obstacles")
      == `["day_not_set","checks_unfinished","signatures_missing"]`
    expect signs(oli, "peak").status() == 403 and opens(admin(), "peak").status() == 403
    expect signs(sue, "nowhere").status() == 404 and opens(oli, "nowhere").status() == 404
    expect log_wind(oli, 4).status() == 201 and shuts_down(oli, "peak").status() == 201

    expect start_days_at("00:00").status() == 201
    expect oli.get("/day").text_at("starts_at_utc") == "00:00:00"
    crew.open_up("peak")
  })
}

test "checks last until the next day starts" {
  with_line(:long, crew => {
    oli = crew.oli
    expect admin().put("/day", `{"starts_at_utc":"03:00"}`).status() == 201
    do_checks(oli, "lake")
    move_clock(17h)
    expect oli.get("/stations/lake").int_at("checks_left.size") == 0
    move_clock(1h)
    expect oli.get("/stations/lake").int_at("checks_left.size") == 1
  })
}
