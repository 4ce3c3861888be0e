import server/scenarios { kill, start, wait }
import /src/model/wind { Speed }
import /src/scenes {
  admin, both, hire, is_open, log_wind, opens, set_wind_limit, stopped_by, with_open, with_ready,
  with_server,
}

with scenarios

test "the count of calm goes on through a restart, until a gap or a gust" {
  with_server(() => {
    oli = hire("oli", "operator")
    expect oli.get("/wind").text_at("condition") == "no_policy"
    expect set_wind_limit(15).status() == 201
    expect log_wind(oli, 3).json_at("event.gust") == "false"
    kill()
    start([])
    wait(2m)
    _ = log_wind(oli, 15)
    expect oli.get("/wind").text_at("condition") == "calm"

    wait(11m)
    expect oli.get("/wind").text_at("condition") == "stale"
    expect oli.get("/wind").json_at("calm_since") == "null"
    _ = log_wind(oli, 3)
    expect oli.get("/wind").text_at("condition") == "settling"

    wait(2m)
    expect log_wind(oli, 3).status() == 201 and oli.get("/wind").text_at("condition") == "calm"
    expect log_wind(oli, 16).json_at("event.gust") == "true"
    expect oli.get("/wind").text_at("condition") == "gust"
  })
}

// A true speed, in trillionths of a metre per second.
type Fine = Decimal(12)
type TrueSpeed = Fine where 0 <= it <= 1000

// The ways that a program might write it in JSON.
fn spellings_of(speed: Fine) -> List<Text> {
  ["{speed}", "{F64(speed)}", "\"{speed}\"", "{speed.units}e-12"]
}

fn fine(speed: Speed) -> Fine { Fine.units(speed.units * 10_000_000_000) }

test "any real speed is logged, and is a gust just if it's over the limit" (
  limit: Speed,
  drawn: TrueSpeed,
) {
  with_server(() => {
    oli = hire("oli", "operator")
    policy = "\{\"limit_mps\":{limit},\"calm_minutes\":1\}"
    expect admin().put("/wind/policy", policy).status() == 201

    least = Fine.units(1)
    for speed in [drawn, fine(limit) - least, fine(limit), fine(limit) + least] {
      if not (0 <= speed <= 1000) { continue }
      for spelling in spellings_of(speed) {
        reply = oli.post("/wind/readings", "\{\"speed_mps\":{spelling}\}")
        expect reply.status() == 201
        expect reply.json_at("event.gust") == "{speed > fine(limit)}"

        // The record never understates the wind, and is right to a hundredth.
        expect Fine.read(reply.json_at("event.speed_mps")) is some(recorded)
          and speed <= recorded < speed + 0.01
      }
    }
  })
}

test "a speed with two decimals is read exactly" {
  for units in 0..=100_000 {
    speed = Hundredths.units(units)
    expect Measured.read(speed.text()) is some(measured) and measured.rounded == speed
  }
}

test "a reading can't be backdated or impossible" {
  with_server(() => {
    oli = hire("oli", "operator")
    for body in [`{"speed_mps":3,"at":"2027-03-01T08:00:00Z"}`, `{"speed_mps":-1}`, `{}`] {
      expect oli.post("/wind/readings", body).status() == 400
    }

    for speed in ["-0.001", "1000.001", "1e30", "1e400", "null", `"nan"`, `"inf"`, `""`] {
      expect oli.post("/wind/readings", "\{\"speed_mps\":{speed}\}").status() == 400
    }
  })
}

test "the administrator sets the policy, and the crew logs readings" {
  with_server(() => {
    policy = `{"limit_mps":99,"calm_minutes":1}`
    expect hire("sue", "supervisor").put("/wind/policy", policy).status() == 403
    expect admin().put("/wind/policy", `{"limit_mps":99,"calm_minutes":0}`).status() == 400
    expect log_wind(admin(), 3).status() == 403
  })
}

test "a longer calm period closes nothing, and holds up an opening only while it's in force" {
  with_ready(:watched, both, crew => {
    expect opens(crew.oli, "valley").status() == 200
    expect stopped_by(set_wind_limit(15, calm_minutes: 10)) == `[]`
    expect is_open("valley") and crew.oli.get("/stations/valley").text_at("wind") == "settling"
    early = opens(crew.oli, "peak")
    expect early.status() == 409 and early.text_at("error") == "wind_not_calm"

    expect set_wind_limit(15, calm_minutes: 5).status() == 201
    expect opens(crew.oli, "peak").status() == 200
  })
}

test "a gust counts even if its speed has many decimals" {
  with_open(:long, ["lake"], crew => {
    crew.prepare(["peak"])

    // This is 100 km/h, as a program prints it.
    expect crew.oli.post("/wind/readings", `{"speed_mps":27.77777777777778}`).status() == 201
    expect not is_open("lake") and opens(crew.oli, "peak").text_at("error") == "wind_not_calm"
  })
}
