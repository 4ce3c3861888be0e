import server/scenarios { kill, start, wait }
import /src/scenes { admin, hire, log_calm, log_wind, set_wind_limit, with_server }

with scenarios

test "the count goes on through a restart, until a gap or a gust" {
  with_server(() => {
    oli = hire("oli", "operator")
    expect oli.get("/wind").text_at("condition") == "no_policy"
    expect set_wind_limit(15).status() == 201
    expect log_wind(oli, 3).json_at("event.gust") == "false"
    kill()
    start([])
    wait(2m)
    _ = log_wind(oli, 15)
    expect oli.get("/wind").text_at("condition") == "calm"

    wait(11m)
    expect oli.get("/wind").text_at("condition") == "stale"
    expect oli.get("/wind").json_at("calm_since") == "null"
    _ = log_wind(oli, 3)
    expect oli.get("/wind").text_at("condition") == "settling"

    log_calm(oli)
    expect log_wind(oli, 16).json_at("event.gust") == "true"
    expect oli.get("/wind").text_at("condition") == "gust"
  })
}

test "a reading can't be backdated or impossible" {
  with_server(() => {
    oli = hire("oli", "operator")
    for body in [`{"speed_mps":3,"at":"2027-03-01T08:00:00Z"}`, `{"speed_mps":-1}`, `{}`] {
      expect oli.post("/wind/readings", body).status() == 400
    }
  })
}

test "the administrator sets the policy, and the crew logs readings" {
  with_server(() => {
    policy = `{"limit_mps":99,"calm_minutes":1}`
    expect hire("sue", "supervisor").put("/wind/policy", policy).status() == 403
    expect admin().put("/wind/policy", `{"limit_mps":99,"calm_minutes":0}`).status() == 400
    expect log_wind(admin(), 3).status() == 403
  })
}
