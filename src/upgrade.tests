import codec
import json
import sha256
import time { TimeOfDay }
import server/saved_state { Tx }
import server/saved_state_disk
import server/scenarios { kill, move_clock, run_command, start }
import ./main
import ./model/days { day_of }
import ./model/events { DayStartSet, Entry, Opened, WindLogged }
import ./model/layout { Layout }
import ./model/names { Name }
import ./model/person { Person }
import ./model/rounds { Mark, Permit, Round }
import ./model/wind { Policy, Reading, Wind }
import ./model/winds { Watchers, Winds }
import ./scenes {
  Crew, admin, admin_token, base, hire_signer, is_open, log_at, log_wind, opens, opens_for,
  set_anemometers, short_line, signs, start_days_at, stopped_by, summit, with_token,
}

with scenarios

// The fields that these tests need of the first release's State.
type FirstState {
  people: store.Table<Text, Person> = store.Table(),
  layout: Frozen<Layout> = Frozen.of(Layout.empty()),
  wind: Wind = Wind.new(),
  day_start: TimeOfDay = TimeOfDay { hour: 0, minute: 0, second: 0, ms: 0 },
  rounds: store.Table<Name, Round> = store.Table(),
  record: store.Table<Int, Entry, store.OnDisk> = store.Table(),
  entry_count: Int = 0,
}

FirstState is store.Tables

FirstState is saved_state.Stored {
  fn rules(_before: FirstState, _after: FirstState, edit _tx: Tx) {}
}

const first_database = saved_state.Database<FirstState>.new()
const sues_token = "0123456789abcdef".repeat(4)

fn sue_from(at: Moment) -> Person {
  token_hash = codec.hex(sha256.sha256(sues_token))
  Person { role: :supervisor, token_hash, qualified_until: at + 1h }
}

fn layout_with(anemometers: [Str]) -> Layout {
  json.try_decode<Layout>(short_line(anemometers)) else panic("that's a layout")
}

fn opened_round(at: Moment, day_start: TimeOfDay) -> Round {
  Round {
    day: day_of(at, day_start),
    checks: Map.of_pairs([("brakes", Mark { at, by: "sue" })]),
    signatures: Map.of_pairs([("sue", at), ("sam", at)]),
    permit: Permit { at, by: "sue", signers: ("sue", "sam") },
  }
}

// Saves a line whose peak has just opened. If `history` is "set", its record sets the day's start.
fn save_first_release_data(history: Str) -> u8 {
  with saved_state.Store = saved_state_disk.open(first_database) {
    first_database.change(rules.no_caller(), (state, tx) => {
      at: Moment = tx.now
      state.people.put("sue", sue_from(at))
      state.layout = Frozen.of(layout_with([]))
      state.wind.set_policy(Policy { limit_mps: 15, calm_minutes: 5 })
      for ago in [5m, 0s] {
        state.wind.add(Reading { at: at - ago, speed_mps: 4 })
        logged = WindLogged { speed_mps: 4, gust: false, stopped: [] }
        state.entry_count += 1
        state.record.put(state.entry_count, Entry {
          at: at - ago,
          by: "sue",
          event: :wind_logged(logged),
        })
      }

      round = opened_round(at, state.day_start)
      state.rounds.put("peak", round)
      if history == "set" {
        change = DayStartSet { starts_at_utc: state.day_start }
        state.record.put(3, Entry { at, by: "administrator", event: :day_start_set(change) })
        state.entry_count = 3
      }

      opened = Opened { station: "peak", signers: ("sue", "sam"), until: round.day.end() }
      state.entry_count += 1
      state.record.put(state.entry_count, Entry { at, by: "sue", event: :opened(opened) })
    })

    first_database.close()
  }

  0
}

// An entry from when setting the day's start stopped no station.
data OldDayStartSet { starts_at_utc: TimeOfDay }
type OldEvent = day_start_set(OldDayStartSet)
data OldEntry { at: Moment, by: Text, event: OldEvent }

// The fields that these tests need of that release's State.
type LaterState {
  people: store.Table<Text, Person> = store.Table(),
  layout: Frozen<Layout> = Frozen.of(Layout.empty()),
  wind: Wind = Wind.new(),
  anemometers: Frozen<Map<Name, Wind>> = Frozen.of(Map()),
  watchers: Frozen<Watchers> = Frozen.of(Map()),
  day_start: TimeOfDay = TimeOfDay { hour: 0, minute: 0, second: 0, ms: 0 },
  day_start_entry: Int? = none,
  rounds: store.Table<Name, Round> = store.Table(),
  record: store.Table<Int, OldEntry, store.OnDisk> = store.Table(),
  entry_count: Int = 0,
}

LaterState is store.Tables

LaterState is saved_state.Stored {
  fn rules(_before: LaterState, _after: LaterState, edit _tx: Tx) {}
}

const later_database = saved_state.Database<LaterState>.new()

// Saves a line whose peak opened while days started at 03:00, and whose start was then set to noon.
fn save_later_release_data() -> u8 {
  with saved_state.Store = saved_state_disk.open(later_database) {
    later_database.change(rules.no_caller(), (state, tx) => {
      at: Moment = tx.now
      state.people.put("sue", sue_from(at))
      layout = layout_with([base, summit])
      var winds = Winds {
        line: state.wind,
        anemometers: state.anemometers,
        watchers: state.watchers,
      }.with_layout(layout, state.layout)
        .with_policy(Policy { limit_mps: 15, calm_minutes: 5 }, layout)
      for ago in [5m, 0s] {
        for name in layout.anemometers.keys() {
          winds = winds.with_reading(name, Reading { at: at - ago, speed_mps: 4 })
        }
      }

      state.layout = Frozen.of(layout)
      state.wind = winds.line
      state.anemometers = winds.anemometers
      state.watchers = winds.watchers
      state.rounds.put("peak", opened_round(at, state.day_start.plus(3h)))
      for since_midnight in [3h, 12h] {
        state.day_start = TimeOfDay.from_ms_since_midnight(since_midnight.ms())
        state.entry_count += 1
        state.day_start_entry = state.entry_count
        event = OldEvent.day_start_set(OldDayStartSet { starts_at_utc: state.day_start })
        state.record.put(state.entry_count, OldEntry { at, by: "administrator", event })
      }
    })

    later_database.close()
  }

  0
}

fn save_older_data(history: Str) -> u8 {
  if history == "noon" { save_later_release_data() } else { save_first_release_data(history) }
}

// Starts the server on one of those, a minute later.
fn with_older_data(history: Str, scene: fn()) {
  scenarios.run(
    main.main,
    autostart: false,
    settings: ["ADMIN_TOKEN={admin_token}"],
    other_programs: name => save_older_data(name) catch _ { 1 },
    scene: () => {
      expect run_command("", program: history).exit_code == 0
      move_clock(1m)
      start([])
      if each(false, true) {
        kill()
        start([])
      }

      scene()
    },
  )
}

test "in older data the day's start is set just if the record says so, and no station closes" {
  history = each("set", "unset")
  with_older_data(history, () => {
    sue = with_token("sue", sues_token)
    (day, check) = (sue.get("/day"), sue.post("/stations/valley/checks/brakes", ""))
    if history == "set" {
      expect day.text_at("starts_at_utc") == "00:00:00" and check.status() == 201
    } else {
      expect day.json_at("starts_at_utc") == "null" and check.text_at("error") == "day_not_set"
    }

    expect is_open("peak") and opens(sue, "peak").json_at("obstacles") == `[]`
    expect sue.post("/stations/peak/checks/brakes", "").text_at("error") == "already_checked"
    expect signs(sue, "peak").text_at("error") == "already_open"
  })
}

test "older data has a single series, which starts afresh once anemometers have come and gone" {
  with_older_data("set", () => {
    sue = with_token("sue", sues_token)
    peak = sue.get("/stations/peak")
    expect is_open("peak") and peak.text_at("wind") == "calm"
    expect peak.json_at("anemometers") == `{}` and sue.get("/wind").json_at("anemometers") == `{}`
    readings = sue.get("/record?kind=wind_logged")
    expect readings.int_at("entries.size") == 2
    expect readings.json_at("entries.0.event")
      == `{"kind":"wind_logged","speed_mps":4.00,"gust":false,"stopped":[]}`
    expect log_wind(sue, 4).status() == 201 and log_at(sue, "base").status() == 404

    expect stopped_by(set_anemometers([base, summit])) == `["peak"]`
    expect sue.get("/stations/peak").json_at("anemometers") == `{"base":"stale","summit":"stale"}`

    expect set_anemometers([]).status() == 201
    wind = sue.get("/wind")
    expect wind.text_at("condition") == "stale" and wind.json_at("latest") == "null"
  })
}

test "a permit in older data runs to the end of its day, beside a new one that has minutes" {
  with_older_data("set", () => {
    sue = with_token("sue", sues_token)
    expect sue.get("/stations/peak").text_at("permit.until") == "2027-03-02T00:00:00.000Z"
    expect sue.get("/record?station=peak").json_at("entries.0.event")
      == `{"kind":"opened","station":"peak","signers":["sue","sam"],"until":"2027-03-02T00:00:00.000Z"}`
    Crew { line: :short, oli: sue, sue, sam: hire_signer("sam") }.check_and_sign("valley")
    expect opens_for(sue, "valley", 2).status() == 200
    move_clock(2m)
    expect not is_open("valley") and is_open("peak")
  })
}

test "time stands still at older data's latest reading, even for the layout that drops it" {
  with_older_data("set", () => {
    latest = admin().get("/wind").text_at("latest.at")
    move_clock(-90s)
    reply = set_anemometers([base, summit])
    expect stopped_by(reply) == `["peak"]` and reply.text_at("at") == latest
  })
}

test "a station from before an older change of the day's start is open until it's set again" {
  with_older_data("noon", () => {
    sue = with_token("sue", sues_token)
    peak = sue.get("/stations/peak")
    expect is_open("peak") and peak.text_at("permit.until") == "2027-03-02T03:00:00.000Z"
    expect peak.json_at("anemometers") == `{"base":"calm","summit":"calm"}`
    older = sue.get("/record?kind=day_start_set")
    expect older.int_at("entries.size") == 2
    for i in 0..2 { expect older.json_at("entries.{i}.event.stopped") == `[]` }

    expect sue.post("/stations/valley/checks/brakes", "").status() == 201
    expect stopped_by(start_days_at("12:00")) == `["peak"]` and not is_open("peak")
    expect sue.get("/stations/valley").json_at("checks_left") == `[]`
  })
}
