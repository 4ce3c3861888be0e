// What setting the start of the day does to the stations. Each scene starts at 09:05, with days
// from 03:00, and the valley and the peak checked and signed.
import server/scenarios { move_clock }
import ./scenes {
  Crew, admin, do_checks, has_lost_everything, is_open, log_at, opens, shuts_down, signs,
  start_days_at, stopped_by, with_both_ready,
}

with scenarios

// Lets this much time pass, and ends it with five minutes of calm.
fn Crew.come_back_after(self, pause: Duration) {
  for part in [pause - 5m, 5m] {
    move_clock(part)
    for anemometer in ["base", "summit"] { expect log_at(@oli, anemometer).status() == 201 }
  }
}

test "correcting the day's start doesn't let yesterday's signatures open a station" {
  with_both_ready(crew => {
    expect start_days_at("12:00").status() == 201
    expect shuts_down(crew.oli, "peak").status() == 201
    crew.come_back_after(4h)
    do_checks(crew.oli, "peak")
    expect start_days_at("03:00").status() == 201
    for signer in [crew.sue, crew.sam] { _ = signs(signer, "peak") }

    crew.come_back_after(20h)
    expect opens(crew.oli, "peak").status() == 409 and has_lost_everything("peak")
  })
}

test "setting the day's start shuts down the stations whose days began at another time" {
  with_both_ready(crew => {
    expect opens(crew.oli, "peak").status() == 200
    expect stopped_by(start_days_at("03:00")) == `[]` and is_open("peak")

    noon = start_days_at("12:00")
    expect stopped_by(noon) == `["peak","valley"]`
    for station in ["peak", "valley"] {
      expect admin().get("/record?station={station}").json_at("entries.0") == noon.body
      expect has_lost_everything(station)
    }

    crew.come_back_after(4h)
    do_checks(crew.oli, "peak")
    expect stopped_by(start_days_at("03:00")) == `["peak"]`
    early = signs(crew.sue, "peak")
    expect early.status() == 409 and early.text_at("error") == "checks_unfinished"
    crew.check_and_sign("peak")
    expect opens(crew.oli, "peak").text_at("permit.until") == "2027-03-02T03:00:00.000Z"
  })
}

test "checks that were made by a clock that was ahead don't outlast setting the day's start" {
  with_both_ready(crew => {
    crew.come_back_after(24h)
    crew.check_and_sign("peak")
    move_clock(-24h)
    expect stopped_by(start_days_at("03:00")) == `[]`
    crew.come_back_after(24h + 10m)
    expect has_lost_everything("peak")
  })
}
