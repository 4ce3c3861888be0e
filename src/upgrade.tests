import codec
import json
import sha256
import time { TimeOfDay }
import server/saved_state { Tx }
import server/saved_state_disk
import server/scenarios { kill, move_clock, run_command, start }
import ./main
import ./model/days { day_of }
import ./model/events { DayStartSet, Entry }
import ./model/layout { Layout }
import ./model/names { Name }
import ./model/person { Person }
import ./model/rounds { Mark, Permit, Round }
import ./model/wind { Policy, Reading, Wind }
import ./scenes { admin_token, is_open, opens, short_line, signs, with_token }

with scenarios

// The fields that these tests need of the first release's State.
type FirstState {
  people: store.Table<Text, Person> = store.Table(),
  layout: Frozen<Layout> = Frozen.of(Layout.empty()),
  wind: Wind = Wind.new(),
  day_start: TimeOfDay = TimeOfDay { hour: 0, minute: 0, second: 0, ms: 0 },
  rounds: store.Table<Name, Round> = store.Table(),
  record: store.Table<Int, Entry, store.OnDisk> = store.Table(),
  entry_count: Int = 0,
}

FirstState is store.Tables

FirstState is saved_state.Stored {
  fn rules(_before: FirstState, _after: FirstState, edit _tx: Tx) {}
}

const first_database = saved_state.Database<FirstState>.new()
const sues_token = "0123456789abcdef".repeat(4)

// Saves a line whose peak has just opened. If `history` is "set", its record sets the day's start.
fn save_first_release_data(history: Str) -> u8 {
  with saved_state.Store = saved_state_disk.open(first_database) {
    first_database.change(rules.no_caller(), (state, tx) => {
      at: Moment = tx.now
      token_hash = codec.hex(sha256.sha256(sues_token))
      state.people.put("sue", Person { role: :supervisor, token_hash, qualified_until: at + 1h })
      state.layout = Frozen.of(json.try_decode<Layout>(short_line) else panic("that's a layout"))
      state.wind.set_policy(Policy { limit_mps: 15, calm_minutes: 5 })
      for ago in [5m, 0s] { state.wind.add(Reading { at: at - ago, speed_mps: 4 }) }
      state.rounds.put("peak", Round {
        day: day_of(at, state.day_start),
        checks: Map.of_pairs([("brakes", Mark { at, by: "sue" })]),
        signatures: Map.of_pairs([("sue", at), ("sam", at)]),
        permit: Permit { at, by: "sue", signers: ("sue", "sam") },
      })

      if history == "set" {
        change = DayStartSet { starts_at_utc: state.day_start }
        state.record.put(1, Entry { at, by: "administrator", event: :day_start_set(change) })
        state.entry_count = 1
      }
    })

    first_database.close()
  }

  0
}

test "in older data the day's start is set just if the record says so, and no station closes" {
  history = each("set", "unset")
  scenarios.run(
    main.main,
    autostart: false,
    settings: ["ADMIN_TOKEN={admin_token}"],
    other_programs: name => save_first_release_data(name) catch _ { 1 },
    scene: () => {
      expect run_command("", program: history).exit_code == 0
      move_clock(1m)
      start([])
      if each(false, true) {
        kill()
        start([])
      }

      sue = with_token("sue", sues_token)
      (day, check) = (sue.get("/day"), sue.post("/stations/valley/checks/brakes", ""))
      if history == "set" {
        expect day.text_at("starts_at_utc") == "00:00:00" and check.status() == 201
      } else {
        expect day.json_at("starts_at_utc") == "null" and check.text_at("error") == "day_not_set"
      }

      expect is_open("peak") and opens(sue, "peak").json_at("obstacles") == `[]`
      expect sue.post("/stations/peak/checks/brakes", "").text_at("error") == "already_checked"
      expect signs(sue, "peak").text_at("error") == "already_open"
    },
  )
}
