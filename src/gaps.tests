// What a gap in the wind readings does to the stations. The short line is calm by 09:05.
import time
import server/scenarios { checkpoint, kill, move_clock, start }
import ./scenes {
  Line, admin, is_open, log_wind, opens, report, set_up_without_day_start, set_wind_limit,
  shuts_down, signs, start_days_at, with_open, with_ready, with_server,
}

with scenarios

test "a gap shuts an open station down at once, with no entry" {
  with_open(:short, ["peak"], crew => {
    record = admin().get("/record").body
    latest = time.parse(admin().get("/wind").text_at("latest.at")) else panic("that's a time")
    move_clock(latest + 10m - Moment.from_ms(checkpoint().at))
    expect is_open("peak")

    move_clock(1m)
    if each(false, true) {
      kill()
      start([])
    }

    peak = crew.oli.get("/stations/peak")
    expect peak.json_at("open") == "false" and peak.json_at("permit") == "null"
    expect peak.text_at("wind") == "stale"
    expect peak.json_at("checks_done") == `{}` and peak.json_at("signatures") == `[]`
    expect peak.json_at("obstacles") == `["checks_unfinished","wind_not_calm","signatures_missing"]`
    expect opens(crew.oli, "peak").text_at("error") == "checks_unfinished"
    expect admin().get("/record").body == record
  })
}

test "the reading that ends a gap lists what it closed, and brings nothing back" {
  with_open(:short, ["peak"], crew => {
    expect crew.log_after(11m) == ["peak"]
    expect admin().get("/record?station=peak").text_at("entries.0.event.kind") == "wind_logged"
    expect crew.log_after(5m) == []

    peak = crew.oli.get("/stations/peak")
    expect peak.json_at("open") == "false" and peak.text_at("wind") == "calm"
    expect peak.json_at("obstacles") == `["checks_unfinished","signatures_missing"]`
    crew.open_up("peak")
  })
}

test "a check that's done during a gap counts" {
  with_open(:short, ["peak"], crew => {
    move_clock(11m)
    expect crew.oli.post("/stations/peak/checks/brakes", "").status() == 201
    expect crew.log_after(1m) == [] and crew.log_after(5m) == []
    expect opens(crew.oli, "peak").text_at("error") == "signatures_missing"
    expect signs(crew.sue, "peak").status() == 201 and signs(crew.sam, "peak").status() == 201
    expect opens(crew.oli, "peak").status() == 200
  })
}

test "a station that's closed keeps its checks and signatures through a gap" {
  with_ready(:short, ["valley"], crew => {
    expect crew.log_after(11m) == [] and crew.log_after(5m) == []
    expect opens(crew.oli, "valley").status() == 200
  })
}

test "a long step back of the clock is a gap, even if it goes back past the start of the day" {
  with_server(() => {
    crew = set_up_without_day_start(:short)
    expect start_days_at(each("03:00", "09:00")).status() == 201
    crew.log_calm()
    crew.open_up("peak")
    move_clock(-30m)
    expect not is_open("peak") and crew.oli.get("/stations/peak").text_at("wind") == "stale"
    expect crew.log_after(0s) == ["peak"]
    for _ in 0..6 { expect crew.log_after(5m) == [] and not is_open("peak") }
  })
}

table Meanwhile  | is_listed: Bool {
  day_ends       | false
  shutdown       | false
  fault          | false
  new_checklist  | false
  new_day_start  | false
  same_layout    | true
  new_token      | true
  same_day_start | true
  lower_limit    | true
}

test "only the reading lists a station that a gap closed, and not if it's been touched since" {
  meanwhile = each(Meanwhile.all)
  with_open(:short, ["peak"], crew => {
    move_clock(if meanwhile is :day_ends { 18h } else { 11m })
    reply = match meanwhile {
      :shutdown => shuts_down(crew.oli, "peak")
      :fault => report(crew.oli, "lower")
      :new_checklist => admin().put("/layout", Line.short.layout.replace("brakes", "doors"))
      :same_layout | :day_ends => admin().put("/layout", Line.short.layout)
      :new_token => admin().post("/people/sue/token", "")
      :new_day_start => start_days_at("04:00")
      :same_day_start => start_days_at("03:00")
      :lower_limit => set_wind_limit(3)
    }

    expect reply.status() == 201 and not reply.body.contains(`"stopped":["peak"]`)
    expect set_wind_limit(15).json_at("event.stopped") == `[]` and not is_open("peak")
    expect crew.log_after(1m) == if meanwhile.is_listed { ["peak"] } else { [] }
    expect not is_open("peak")
  })
}

test "a gust that ends a gap lists what each of them stopped, in order" {
  (opened, signed) = each(("peak", "valley"), ("valley", "peak"))
  with_open(:short, [opened], crew => {
    crew.check_and_sign(signed)
    move_clock(11m)
    expect log_wind(crew.oli, 16).json_at("event.stopped") == `["peak","valley"]`
  })
}

test "a gap after the signatures holds the opening up until it has been calm again" {
  with_ready(:long, ["lake"], crew => {
    move_clock(11m)
    expect opens(crew.oli, "lake").text_at("error") == "wind_not_calm"
    _ = log_wind(crew.oli, 3)
    expect opens(crew.oli, "lake").text_at("error") == "wind_not_calm"
    crew.log_calm()
    expect opens(crew.oli, "lake").status() == 200
  })
}
