// Helpers for the tests that run the real server on a simulated network, disk and clock.
import json
import server/scenarios { Reply, TestClient, as_user, move_clock, wait }
import ./main

pub const admin_token = "a-token-for-the-administrator-in-tests"

pub fn with_server(scene: fn()) {
  scenarios.run(main.main, settings: ["ADMIN_TOKEN={admin_token}"], scene)
}

pub fn with_token(name: Str, token: Str) -> TestClient {
  as_user(name).with_header("authorization", "Bearer {token}")
}

pub fn admin() -> TestClient { with_token("administrator", admin_token) }

pub fn post_person(name: Str, role: Str) -> Reply {
  admin().post("/people", "\{\"name\":\"{name}\",\"role\":\"{role}\"}")
}

pub fn hire(name: Str, role: Str) -> TestClient {
  with_token(name, post_person(name, role).text_at("token"))
}

// A scene starts on 2027-03-01, just after 09:00 UTC.
pub fn qualify_until(name: Str, until: Str) -> Reply {
  admin().put("/people/{name}/qualification", json.object().put("until", until).finish())
}

// The peak depends on the middle station, and that on the valley. The lake stands alone.
pub const line = `
  {
    "sections": ["lower", "upper", "spur"],
    "stations": {
      "valley": { "sections": ["lower"], "stations": [], "checklist": ["brakes", "doors"] },
      "middle": { "sections": [], "stations": ["valley"], "checklist": ["brakes"] },
      "peak": { "sections": ["upper"], "stations": ["middle"], "checklist": ["brakes"] },
      "lake": { "sections": ["spur"], "stations": [], "checklist": ["brakes"] }
    }
  }
  `

// The calm has to last two minutes.
pub fn set_wind_limit(limit: Int) -> Reply {
  admin().put("/wind/policy", json.object().put("limit_mps", limit).put("calm_minutes", 2).finish())
}

pub fn log_wind(client: TestClient, speed: Int) -> Reply {
  client.post("/wind/readings", json.object().put("speed_mps", speed).finish())
}

pub fn log_calm(client: TestClient) {
  expect log_wind(client, 3).status() == 201
  wait(2m)
  expect log_wind(client, 3).status() == 201
}

// Lets this many hours pass, with no gap in the readings.
pub fn stay_calm(client: TestClient, hours: Int) {
  for _ in 0..hours * 8 {
    move_clock(1h / 8)
    expect log_wind(client, 3).status() == 201
  }
}

pub fn hire_signer(name: Str) -> TestClient {
  signer = hire(name, "supervisor")
  expect qualify_until(name, "2030-01-01T00:00:00Z").status() == 201
  signer
}

pub fn report(client: TestClient, section: Str) -> Reply {
  client.post("/sections/{section}/faults", `{"description":"a broken strand"}`)
}

// `reported` is the reply to the fault's report.
pub fn clear(client: TestClient, reported: Reply) -> Reply {
  (section, fault) = (reported.text_at("event.section"), reported.int_at("event.fault"))
  client.post("/sections/{section}/faults/{fault}/clear", `{"note":"spliced"}`)
}

// Oli is an operator, and Sue and Sam are qualified supervisors.
pub data Crew { oli: TestClient, sue: TestClient, sam: TestClient }

fn hire_crew() -> Crew {
  Crew { oli: hire("oli", "operator"), sue: hire_signer("sue"), sam: hire_signer("sam") }
}

pub fn set_up_line(day_start: Str? = "00:00") -> Crew {
  if day_start is some(at) { expect start_days_at(at).status() == 201 }
  expect admin().put("/layout", line).status() == 201
  expect set_wind_limit(15).status() == 201
  hire_crew()
}

pub fn do_checks(client: TestClient, station: Str) {
  status = client.get("/stations/{station}")
  for i in 0..status.int_at("checks_left.size") {
    item = status.text_at("checks_left.{i}")
    expect client.post("/stations/{station}/checks/{item}", "").status() == 201
  }
}

pub fn signs(client: TestClient, station: Str) -> Reply {
  client.post("/stations/{station}/signatures", "")
}

pub fn Crew.check_and_sign(self, station: Str) {
  do_checks(@oli, station)
  expect signs(@sue, station).status() == 201 and signs(@sam, station).status() == 201
}

// Does all that these stations need, short of opening them.
pub fn Crew.prepare(self, stations: [Str]) {
  log_calm(@oli)
  for station in stations { @check_and_sign(station) }
}

pub fn opens(client: TestClient, station: Str) -> Reply {
  client.post("/stations/{station}/open", "")
}

pub fn opens_for(client: TestClient, station: Str, minutes: Int) -> Reply {
  client.post("/stations/{station}/open", json.object().put("minutes", minutes).finish())
}

pub fn shuts_down(client: TestClient, station: Str) -> Reply {
  client.post("/stations/{station}/shutdown", `{"reason":"a door jammed"}`)
}

pub fn is_open(station: Str) -> Bool {
  admin().get("/stations/{station}").json_at("open") == "true"
}

pub fn has_lost_everything(station: Str) -> Bool {
  status = admin().get("/stations/{station}")
  status.json_at("open") == "false"
    and status.json_at("checks_done") == `{}`
    and status.json_at("signatures") == `[]`
}

// Sets up the line, and opens these stations.
pub fn set_up_open(stations: [Str]) -> Crew {
  crew = set_up_line()
  crew.prepare(stations)
  for station in stations { expect opens(crew.oli, station).status() == 200 }
  crew
}

pub fn start_days_at(at: Str) -> Reply {
  admin().put("/day", json.object().put("starts_at_utc", at).finish())
}

pub const short_line = `
  {
    "sections": ["lower"],
    "stations": {
      "valley": { "sections": ["lower"], "stations": [], "checklist": ["brakes"] },
      "peak": { "sections": [], "stations": ["valley"], "checklist": ["brakes"] }
    }
  }
  `

// The calm has to last five minutes, and has, by readings at 09:00 and 09:05.
pub fn set_up_short_line(day_start: Str? = "03:00") -> Crew {
  if day_start is some(at) { expect start_days_at(at).status() == 201 }
  expect admin().put("/layout", short_line).status() == 201
  expect admin().put("/wind/policy", `{"limit_mps":15,"calm_minutes":5}`).status() == 201
  crew = hire_crew()
  expect log_wind(crew.oli, 4).status() == 201
  move_clock(5m)
  expect log_wind(crew.oli, 4).status() == 201
  crew
}

pub fn Crew.open_up(self, station: Str) {
  @check_and_sign(station)
  expect opens(@oli, station).status() == 200
}

pub const base = `"base":{"sections":["lower"]}`
pub const summit = `"summit":{"sections":["upper"],"limit_mps":12}`

// The valley is on the lower section. The peak is on the upper one, and depends on the valley.
pub fn line_with(anemometers: [Str]) -> Text {
  `
    {
      "sections": ["lower", "upper"],
      "stations": {
        "valley": { "sections": ["lower"], "stations": [], "checklist": ["brakes"] },
        "peak": { "sections": ["upper"], "stations": ["valley"], "checklist": ["brakes"] }
      },
      "anemometers": {ANEMOMETERS}
    }
    `.replace("ANEMOMETERS", anemometers.join(","))
}

pub fn set_anemometers(anemometers: [Str]) -> Reply {
  admin().put("/layout", line_with(anemometers))
}

pub fn log_at(client: TestClient, anemometer: Str, speed: Str = "4") -> Reply {
  client.post("/wind/readings", "\{\"anemometer\":\"{anemometer}\",\"speed_mps\":{speed}\}")
}

// The calm has to last five minutes, and has, by readings from base and summit at 09:00 and 09:05.
pub fn set_up_watched_line() -> Crew {
  expect start_days_at("03:00").status() == 201
  expect set_anemometers([base, summit]).status() == 201
  expect admin().put("/wind/policy", `{"limit_mps":15,"calm_minutes":5}`).status() == 201
  crew = hire_crew()
  for pause in [0m, 5m] {
    move_clock(pause)
    expect log_at(crew.oli, "base").status() == 201 and log_at(crew.oli, "summit").status() == 201
  }

  crew
}

// Starts the scene on that line at 09:05, with the valley and the peak checked and signed.
pub fn with_both_ready(scene: fn(Crew)) {
  with_server(() => {
    crew = set_up_watched_line()
    for station in ["valley", "peak"] { crew.check_and_sign(station) }
    scene(crew)
  })
}

pub fn with_both_open(scene: fn(Crew)) {
  with_server(() => {
    crew = set_up_watched_line()
    for station in ["valley", "peak"] { crew.open_up(station) }
    scene(crew)
  })
}

pub fn newest_entry() -> Int { admin().get("/record").int_at("entries.0.number") }

pub fn stopped_by(reply: Reply) -> Text { reply.json_at("event.stopped") }
