// Permits that run for a set number of minutes. Each scene starts at 09:05, with the valley and the
// peak checked and signed.
import tasks
import time
import server/scenarios { Reply, checkpoint, kill, move_clock, start }
import ./scenes {
  Stop, admin, both, do_checks, is_open, log_at, opens, opens_for, set_anemometers, set_wind_limit,
  signs, stopped_by, with_ready,
}

with scenarios

const tomorrow = "2027-03-02T03:00:00.000Z"

// Requests take a moment, so this leaves out the seconds.
fn runs_until(status: Reply, minute: Str) -> Bool {
  status.status() == 200 and status.text_at("permit.until").starts_with("2027-03-01T{minute}:")
}

fn time_in(reply: Reply, path: Str) -> Moment {
  time.parse(reply.text_at(path)) else panic("that's a time")
}

fn set_clock(to: Moment) { move_clock(to - Moment.from_ms(checkpoint().at)) }

test "a permit runs out after its minutes, with no entry, and closes no other station" {
  with_ready(:watched, both, crew => {
    opened = opens_for(crew.oli, "peak", 30)
    until = time_in(opened, "permit.until")
    expect runs_until(opened, "09:35") and until == time_in(opened, "permit.at") + 30m
    expect opens(crew.oli, "valley").text_at("permit.until") == tomorrow
    crew.stay_calm(29m)
    expect is_open("peak") and is_open("valley")

    set_clock(until)
    if each(false, true) {
      kill()
      start([])
    }

    peak = crew.oli.get("/stations/peak")
    expect peak.json_at("open") == "false" and peak.json_at("permit") == "null"
    expect peak.json_at("checks_done") == `{}` and peak.json_at("signatures") == `[]`
    expect peak.json_at("obstacles") == `["checks_unfinished","signatures_missing"]`
    expect peak.text_at("wind") == "calm" and is_open("valley")

    expect crew.log_after(0s) == []
    record = admin().get("/record?station=peak")
    expect record.text_at("entries.0.event.kind") == "opened"
    expect time_in(record, "entries.0.event.until") == until
  })
}

test "once a permit has run out, everything has to be done again" {
  with_ready(:watched, both, crew => {
    expect runs_until(opens_for(crew.oli, "peak", 2), "09:07")
    crew.stay_calm(3m)
    expect opens(crew.oli, "peak").text_at("error") == "checks_unfinished"
    do_checks(crew.oli, "peak")
    refused = opens(crew.oli, "peak")
    expect refused.status() == 409 and refused.text_at("error") == "signatures_missing"
    expect signs(crew.sue, "peak").status() == 201 and signs(crew.sam, "peak").status() == 201
    opened = crew.oli.post("/stations/peak/open", each(`{}`, `{"minutes":null}`, ""))
    expect opened.text_at("permit.until") == tomorrow
  })
}

test "opening a station that's open leaves its permit as it is, whatever the minutes" {
  with_ready(:watched, both, crew => {
    (peak, valley) = (opens_for(crew.oli, "peak", 30), opens(crew.oli, "valley"))
    crew.stay_calm(5m)
    record = admin().get("/record").body
    for (station, first) in [("peak", peak), ("valley", valley)] {
      for body in [`{"minutes":120}`, `{"minutes":5}`, ""] {
        again = crew.oli.post("/stations/{station}/open", body)
        expect again.status() == 200 and again.json_at("permit") == first.json_at("permit")
      }

      expect opens_for(crew.oli, station, 0).status() == 400
    }

    expect admin().get("/record").body == record
  })
}

test "those who open a station at once, for different minutes, are all shown the one permit" {
  with_ready(:watched, both, crew => {
    replies =
      simulate(only: [], () => tasks.map_index(3, i => opens_for(crew.oli, "peak", 10 * (i + 1))))
    peak = crew.oli.get("/stations/peak")
    expect replies.all(reply => reply.json_at("permit") == peak.json_at("permit"))
    expect [10m, 20m, 30m].has(time_in(peak, "permit.until") - time_in(peak, "permit.at"))
    record = admin().get("/record?kind=opened")
    expect record.int_at("entries.size") == 1
    expect record.text_at("entries.0.event.until") == peak.text_at("permit.until")
  })
}

test "an opening with impossible minutes or any other body is refused, and changes nothing" {
  with_ready(:watched, both, crew => {
    before = crew.oli.get("/stations/peak").body
    for minutes in ["0", "-1", "1441", "1.5", `"30"`] {
      expect crew.oli.post("/stations/peak/open", "\{\"minutes\":{minutes}\}").status() == 400
    }

    for body in [`{"minute":30}`, "null", "[]", "30", " ", "minutes=30"] {
      expect crew.oli.post("/stations/peak/open", body).status() == 400
    }

    expect crew.oli.get("/stations/peak").body == before
    expect runs_until(opens_for(crew.oli, "peak", 1), "09:06")
  })
}

test "a gust closes a station sooner, and its minutes have no effect on the next opening" {
  with_ready(:watched, both, crew => {
    expect runs_until(opens_for(crew.oli, "peak", 60), "10:05")
    move_clock(2m)
    expect stopped_by(log_at(crew.oli, "summit", "13")) == `["peak"]`
    expect crew.log_after(3m) == []
    crew.stay_calm(5m)
    crew.check_and_sign("peak")
    expect runs_until(opens_for(crew.oli, "peak", 480), "17:15")
    crew.stay_calm(55m)
    expect is_open("peak")
  })
}

test "a reading doesn't list a permit that has run out, even if a gap had closed it first" {
  with_ready(:watched, both, crew => {
    expect runs_until(opens_for(crew.oli, "peak", 12), "09:17")
    expect runs_until(opens_for(crew.oli, "valley", 60), "10:05")
    move_clock(11m)
    expect not is_open("peak") and not is_open("valley")
    if each(false, true) {
      for limit in [3, 15] { expect stopped_by(set_wind_limit(limit)) == `[]` }
    }

    move_clock(4m)
    expect stopped_by(log_at(crew.oli, "base")) == `["valley"]`
  })
}

test "no fault, gust, limit or layout lists a station whose permit has run out" {
  with_ready(:watched, both, crew => {
    expect runs_until(opens_for(crew.oli, "peak", 2), "09:07")
    expect runs_until(opens_for(crew.oli, "valley", 60), "10:05")
    crew.stay_calm(3m)
    reply = if each(true, false) {
      crew.stop_peak(each(Stop.fault, Stop.gust, Stop.lower_limit))
    } else {
      set_anemometers([])
    }

    expect stopped_by(reply) == `["valley"]`
  })
}

test "no step of the clock brings back a permit that ran out before a reading" {
  with_ready(:watched, both, crew => {
    // The valley doesn't rely on summit, so going back past this reading is no gap there.
    set_clock(time_in(opens_for(crew.oli, "valley", 5), "permit.until"))
    expect stopped_by(log_at(crew.oli, "summit")) == `[]`
    move_clock(-each(30s, 3m))
    expect crew.oli.get("/stations/valley").json_at("obstacles")
      == `["checks_unfinished","signatures_missing"]`
  })
}

test "no number of minutes takes a permit past the end of its day" {
  with_ready(:watched, both, crew => {
    expect opens_for(crew.oli, "peak", 1440).text_at("permit.until") == tomorrow
    expect admin().get("/record").text_at("entries.0.event.until") == tomorrow
    crew.stay_calm(17h + 54m)
    expect is_open("peak")
    crew.stay_calm(1m)
    expect not is_open("peak")
  })
}
