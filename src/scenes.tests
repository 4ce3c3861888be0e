// Helpers for the tests that run the real server on a simulated network, disk and clock. A scene
// starts on 2027-03-01, just after 09:00 UTC.
import json
import server/scenarios { Reply, TestClient, as_user, move_clock }
import ./main

// ## The lines

// The peak depends on the middle station, and that on the valley. The lake stands alone.
pub const long_line = `
  {
    "sections": ["lower", "upper", "spur"],
    "stations": {
      "valley": { "sections": ["lower"], "stations": [], "checklist": ["brakes", "doors"] },
      "middle": { "sections": [], "stations": ["valley"], "checklist": ["brakes"] },
      "peak": { "sections": ["upper"], "stations": ["middle"], "checklist": ["brakes"] },
      "lake": { "sections": ["spur"], "stations": [], "checklist": ["brakes"] }
    }
  }
  `

pub const base = `"base":{"sections":["lower"]}`
pub const summit = `"summit":{"sections":["upper"],"limit_mps":12}`

// The valley is on the lower section. The peak is on the upper one, and depends on the valley.
pub fn short_line(anemometers: [Str]) -> Text {
  `
    {
      "sections": ["lower", "upper"],
      "stations": {
        "valley": { "sections": ["lower"], "stations": [], "checklist": ["brakes"] },
        "peak": { "sections": ["upper"], "stations": ["valley"], "checklist": ["brakes"] }
      },
      "anemometers": {ANEMOMETERS}
    }
    `.replace("ANEMOMETERS", anemometers.join(","))
}

pub const both: List<Str> = ["valley", "peak"]

// Each has a wind limit of 15. The watched line is the short one, with anemometers.
pub table Line | layout: Text               | anemometers: List<Text> | day_start: Str | calm_minutes: Int {
  long         | copy long_line             | []                      | "00:00"        | 2
  short        | short_line([])             | []                      | "03:00"        | 5
  watched      | short_line([base, summit]) | ["base", "summit"]      | "03:00"        | 5
}

// ## Starting a scene
// Each `with_` function goes one step further than the one before.

pub const admin_token = "a-token-for-the-administrator-in-tests"

pub fn with_server(scene: fn()) {
  scenarios.run(main.main, settings: ["ADMIN_TOKEN={admin_token}"], scene)
}

// Oli is an operator, and Sue and Sam are qualified supervisors.
pub data Crew { line: Line, oli: TestClient, sue: TestClient, sam: TestClient }

pub fn set_up_without_day_start(line: Line) -> Crew {
  expect admin().put("/layout", line.layout).status() == 201
  expect set_wind_limit(15, line.calm_minutes).status() == 201
  Crew { line, oli: hire("oli", "operator"), sue: hire_signer("sue"), sam: hire_signer("sam") }
}

// The administrator has set everything up, and there are no readings yet.
pub fn with_line(line: Line, scene: fn(Crew)) {
  with_server(() => {
    expect start_days_at(line.day_start).status() == 201
    scene(set_up_without_day_start(line))
  })
}

// It has been calm for just long enough, and these stations are checked and signed.
pub fn with_ready(line: Line, stations: [Str], scene: fn(Crew)) {
  with_line(line, crew => {
    crew.prepare(stations)
    scene(crew)
  })
}

// These stations are open.
pub fn with_open(line: Line, stations: [Str], scene: fn(Crew)) {
  with_ready(line, stations, crew => {
    for station in stations { expect opens(crew.oli, station).status() == 200 }
    scene(crew)
  })
}

// ## The administrator's requests

pub fn with_token(name: Str, token: Str) -> TestClient {
  as_user(name).with_header("authorization", "Bearer {token}")
}

pub fn admin() -> TestClient { with_token("administrator", admin_token) }

pub fn post_person(name: Str, role: Str) -> Reply {
  admin().post("/people", "\{\"name\":\"{name}\",\"role\":\"{role}\"}")
}

pub fn hire(name: Str, role: Str) -> TestClient {
  with_token(name, post_person(name, role).text_at("token"))
}

pub fn qualify_until(name: Str, until: Str) -> Reply {
  admin().put("/people/{name}/qualification", json.object().put("until", until).finish())
}

pub fn hire_signer(name: Str) -> TestClient {
  signer = hire(name, "supervisor")
  expect qualify_until(name, "2030-01-01T00:00:00Z").status() == 201
  signer
}

pub fn start_days_at(at: Str) -> Reply {
  admin().put("/day", json.object().put("starts_at_utc", at).finish())
}

pub fn set_wind_limit(limit: Int, calm_minutes: Int = 2) -> Reply {
  policy = json.object().put("limit_mps", limit).put("calm_minutes", calm_minutes).finish()
  admin().put("/wind/policy", policy)
}

pub fn set_anemometers(anemometers: [Str]) -> Reply {
  admin().put("/layout", short_line(anemometers))
}

// ## The crew's requests

pub fn log_wind(client: TestClient, speed: Int) -> Reply {
  client.post("/wind/readings", json.object().put("speed_mps", speed).finish())
}

pub fn log_at(client: TestClient, anemometer: Str, speed: Str = "4") -> Reply {
  client.post("/wind/readings", "\{\"anemometer\":\"{anemometer}\",\"speed_mps\":{speed}\}")
}

pub fn report(client: TestClient, section: Str) -> Reply {
  client.post("/sections/{section}/faults", `{"description":"a broken strand"}`)
}

// `reported` is the reply to the fault's report.
pub fn clear(client: TestClient, reported: Reply) -> Reply {
  (section, fault) = (reported.text_at("event.section"), reported.int_at("event.fault"))
  client.post("/sections/{section}/faults/{fault}/clear", `{"note":"spliced"}`)
}

pub fn do_checks(client: TestClient, station: Str) {
  status = client.get("/stations/{station}")
  for i in 0..status.int_at("checks_left.size") {
    item = status.text_at("checks_left.{i}")
    expect client.post("/stations/{station}/checks/{item}", "").status() == 201
  }
}

pub fn signs(client: TestClient, station: Str) -> Reply {
  client.post("/stations/{station}/signatures", "")
}

pub fn opens(client: TestClient, station: Str) -> Reply {
  client.post("/stations/{station}/open", "")
}

pub fn opens_for(client: TestClient, station: Str, minutes: Int) -> Reply {
  client.post("/stations/{station}/open", json.object().put("minutes", minutes).finish())
}

pub fn shuts_down(client: TestClient, station: Str) -> Reply {
  client.post("/stations/{station}/shutdown", `{"reason":"a door jammed"}`)
}

// ## Letting time pass

// Moves the clock on, and logs 4 m/s on the whole line. Returns the stations that this lists as
// stopped.
pub fn Crew.log_after(self, pause: Duration) -> List<Text> {
  move_clock(pause)
  if @line.anemometers.is_empty() { return stopped_by_calm(log_wind(@oli, 4)) }
  @line.anemometers.flat_map(anemometer => stopped_by_calm(log_at(@oli, anemometer)))
}

fn stopped_by_calm(reading: Reply) -> List<Text> {
  expect reading.status() == 201 and reading.json_at("event.gust") == "false"
  json.try_decode<List<Text>>(stopped_by(reading)) else panic("that's a list of names")
}

// Logs calm now, and again once the line's calm period has passed. Using `wait` here would
// make each run long, and so leave the race tests fewer orders to try.
pub fn Crew.log_calm(self) {
  for pause in [0m, 1m * @line.calm_minutes] { _ = @log_after(pause) }
}

// Lets this much time pass, with a reading after each five minutes, which must stop nothing.
pub fn Crew.stay_calm(self, span: Duration) {
  readings = span.ms() / 5m.ms()
  for _ in 0..readings { expect @log_after(5m) == [] }
  move_clock(span - 5m * readings)
}

// ## Getting a station open

pub fn Crew.check_and_sign(self, station: Str) {
  do_checks(@oli, station)
  expect signs(@sue, station).status() == 201 and signs(@sam, station).status() == 201
}

// Does all that these stations need, short of opening them.
pub fn Crew.prepare(self, stations: [Str]) {
  @log_calm()
  for station in stations { @check_and_sign(station) }
}

pub fn Crew.open_up(self, station: Str) {
  @check_and_sign(station)
  expect opens(@oli, station).status() == 200
}

// ## Stopping the peak

// On any of the lines, each of these closes the peak, or voids its signatures.
pub type Stop = fault | gust | lower_limit | shutdown

pub fn Crew.stop_peak(self, stop: Stop) -> Reply {
  match stop {
    :fault => report(@oli, "lower")
    :gust => if @line is :watched { log_at(@oli, "base", "16") } else { log_wind(@oli, 16) }
    :lower_limit => set_wind_limit(3)
    :shutdown => shuts_down(@oli, "peak")
  }
}

// ## What the service shows

pub fn is_open(station: Str) -> Bool {
  admin().get("/stations/{station}").json_at("open") == "true"
}

pub fn has_lost_everything(station: Str) -> Bool {
  status = admin().get("/stations/{station}")
  status.json_at("open") == "false"
    and status.json_at("checks_done") == `{}`
    and status.json_at("signatures") == `[]`
}

pub fn newest_entry() -> Int { admin().get("/record").int_at("entries.0.number") }

pub fn stopped_by(reply: Reply) -> Text { reply.json_at("event.stopped") }
