import codec
import json
import sha256
import time { TimeOfDay }
import server/saved_state { Tx }
import server/saved_state_disk
import server/scenarios { kill, move_clock, run_command, start }
import ./main
import ./model/days { day_of }
import ./model/events { DayStartSet, Entry, Opened, WindLogged }
import ./model/layout { Layout }
import ./model/names { Name }
import ./model/person { Person }
import ./model/rounds { Mark, Permit, Round }
import ./model/wind { Policy, Reading, Wind }
import ./scenes {
  Crew, admin, admin_token, base, hire_signer, is_open, line_with, log_at, log_wind, opens,
  opens_for, set_anemometers, signs, stopped_by, summit, with_token,
}

with scenarios

// The fields that these tests need of the first release's State.
type FirstState {
  people: store.Table<Text, Person> = store.Table(),
  layout: Frozen<Layout> = Frozen.of(Layout.empty()),
  wind: Wind = Wind.new(),
  day_start: TimeOfDay = TimeOfDay { hour: 0, minute: 0, second: 0, ms: 0 },
  rounds: store.Table<Name, Round> = store.Table(),
  record: store.Table<Int, Entry, store.OnDisk> = store.Table(),
  entry_count: Int = 0,
}

FirstState is store.Tables

FirstState is saved_state.Stored {
  fn rules(_before: FirstState, _after: FirstState, edit _tx: Tx) {}
}

const first_database = saved_state.Database<FirstState>.new()
const sues_token = "0123456789abcdef".repeat(4)

// Saves a line whose peak has just opened. If `history` is "set", its record sets the day's start.
fn save_first_release_data(history: Str) -> u8 {
  with saved_state.Store = saved_state_disk.open(first_database) {
    first_database.change(rules.no_caller(), (state, tx) => {
      at: Moment = tx.now
      token_hash = codec.hex(sha256.sha256(sues_token))
      state.people.put("sue", Person { role: :supervisor, token_hash, qualified_until: at + 1h })
      state.layout = Frozen.of(json.try_decode<Layout>(line_with([])) else panic("that's a layout"))
      state.wind.set_policy(Policy { limit_mps: 15, calm_minutes: 5 })
      for ago in [5m, 0s] {
        state.wind.add(Reading { at: at - ago, speed_mps: 4 })
        logged = WindLogged { speed_mps: 4, gust: false, stopped: [] }
        state.entry_count += 1
        state.record.put(state.entry_count, Entry {
          at: at - ago,
          by: "sue",
          event: :wind_logged(logged),
        })
      }

      day = day_of(at, state.day_start)
      state.rounds.put("peak", Round {
        day,
        checks: Map.of_pairs([("brakes", Mark { at, by: "sue" })]),
        signatures: Map.of_pairs([("sue", at), ("sam", at)]),
        permit: Permit { at, by: "sue", signers: ("sue", "sam") },
      })

      if history == "set" {
        change = DayStartSet { starts_at_utc: state.day_start }
        state.record.put(3, Entry { at, by: "administrator", event: :day_start_set(change) })
        state.entry_count = 3
      }

      opened = Opened { station: "peak", signers: ("sue", "sam"), until: day.end() }
      state.entry_count += 1
      state.record.put(state.entry_count, Entry { at, by: "sue", event: :opened(opened) })
    })

    first_database.close()
  }

  0
}

// Starts the server on that data, a minute later.
fn with_older_data(history: Str, scene: fn()) {
  scenarios.run(
    main.main,
    autostart: false,
    settings: ["ADMIN_TOKEN={admin_token}"],
    other_programs: name => save_first_release_data(name) catch _ { 1 },
    scene: () => {
      expect run_command("", program: history).exit_code == 0
      move_clock(1m)
      start([])
      if each(false, true) {
        kill()
        start([])
      }

      scene()
    },
  )
}

test "in older data the day's start is set just if the record says so, and no station closes" {
  history = each("set", "unset")
  with_older_data(history, () => {
    sue = with_token("sue", sues_token)
    (day, check) = (sue.get("/day"), sue.post("/stations/valley/checks/brakes", ""))
    if history == "set" {
      expect day.text_at("starts_at_utc") == "00:00:00" and check.status() == 201
    } else {
      expect day.json_at("starts_at_utc") == "null" and check.text_at("error") == "day_not_set"
    }

    expect is_open("peak") and opens(sue, "peak").json_at("obstacles") == `[]`
    expect sue.post("/stations/peak/checks/brakes", "").text_at("error") == "already_checked"
    expect signs(sue, "peak").text_at("error") == "already_open"
  })
}

test "older data has a single series, which starts afresh once anemometers have come and gone" {
  with_older_data("set", () => {
    sue = with_token("sue", sues_token)
    peak = sue.get("/stations/peak")
    expect is_open("peak") and peak.text_at("wind") == "calm"
    expect peak.json_at("anemometers") == `{}` and sue.get("/wind").json_at("anemometers") == `{}`
    readings = sue.get("/record?kind=wind_logged")
    expect readings.int_at("entries.size") == 2
    expect readings.json_at("entries.0.event")
      == `{"kind":"wind_logged","speed_mps":4.00,"gust":false,"stopped":[]}`
    expect log_wind(sue, 4).status() == 201 and log_at(sue, "base").status() == 404

    expect stopped_by(set_anemometers([base, summit])) == `["peak"]`
    expect sue.get("/stations/peak").json_at("anemometers") == `{"base":"stale","summit":"stale"}`

    expect set_anemometers([]).status() == 201
    wind = sue.get("/wind")
    expect wind.text_at("condition") == "stale" and wind.json_at("latest") == "null"
  })
}

test "a permit in older data runs to the end of its day, beside a new one that has minutes" {
  with_older_data("set", () => {
    sue = with_token("sue", sues_token)
    expect sue.get("/stations/peak").text_at("permit.until") == "2027-03-02T00:00:00.000Z"
    expect sue.get("/record?station=peak").json_at("entries.0.event")
      == `{"kind":"opened","station":"peak","signers":["sue","sam"],"until":"2027-03-02T00:00:00.000Z"}`
    Crew { oli: sue, sue, sam: hire_signer("sam") }.check_and_sign("valley")
    expect opens_for(sue, "valley", 2).status() == 200
    move_clock(2m)
    expect not is_open("valley") and is_open("peak")
  })
}

test "time stands still at older data's latest reading, even for the layout that drops it" {
  with_older_data("set", () => {
    latest = admin().get("/wind").text_at("latest.at")
    move_clock(-90s)
    reply = set_anemometers([base, summit])
    expect stopped_by(reply) == `["peak"]` and reply.text_at("at") == latest
  })
}
