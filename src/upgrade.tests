// Starts the server on data that an earlier release saved. Releases are numbered as in saved/.
import codec
import json
import sha256
import time { TimeOfDay }
import server/saved_state { Tx }
import server/saved_state_disk
import server/scenarios { kill, move_clock, run_command, start }
import ./main
import ./model/days { day_of }
import ./model/events { DayStartSet, Entry, Opened, WindLogged }
import ./model/layout { Layout }
import ./model/names { Name }
import ./model/person { Person }
import ./model/rounds { Mark, Permit, Round }
import ./model/wind { Policy, Reading, Wind }
import ./model/winds { Watchers, Winds }
import ./scenes {
  Crew, admin, admin_token, base, hire_signer, is_open, log_at, log_wind, opens, opens_for,
  set_anemometers, short_line, signs, start_days_at, stopped_by, summit, with_token,
}

with scenarios

// The data that a test can start from.
type OlderData =
  | release_1_day_unset  // The peak has just opened, and nobody has set the day's start.
  | release_1_day_set    // The same, but the record sets it to 00:00.
  | release_4_day_moved  // The peak opened with days from 03:00, which then moved to noon.

// ## What the releases share

const sues_token = "0123456789abcdef".repeat(4)

fn sue_from(at: Moment) -> Person {
  token_hash = codec.hex(sha256.sha256(sues_token))
  Person { role: :supervisor, token_hash, qualified_until: at + 1h }
}

fn layout_with(anemometers: [Str]) -> Layout {
  json.try_decode<Layout>(short_line(anemometers)) else panic("that's a layout")
}

fn opened_round(at: Moment, day_start: TimeOfDay) -> Round {
  Round {
    day: day_of(at, day_start),
    checks: Map.of_pairs([("brakes", Mark { at, by: "sue" })]),
    signatures: Map.of_pairs([("sue", at), ("sam", at)]),
    permit: Permit { at, by: "sue", signers: ("sue", "sam") },
  }
}

// ## Release 1, which had no anemometers, and started days at 00:00 until it was told otherwise

// The fields that these tests need of its State.
type Release1State {
  people: store.Table<Text, Person> = store.Table(),
  layout: Frozen<Layout> = Frozen.of(Layout.empty()),
  wind: Wind = Wind.new(),
  day_start: TimeOfDay = TimeOfDay { hour: 0, minute: 0, second: 0, ms: 0 },
  rounds: store.Table<Name, Round> = store.Table(),
  record: store.Table<Int, Entry, store.OnDisk> = store.Table(),
  entry_count: Int = 0,
}

Release1State is store.Tables

Release1State is saved_state.Stored {
  fn rules(_before: Release1State, _after: Release1State, edit _tx: Tx) {}
}

const release_1 = saved_state.Database<Release1State>.new()

fn Release1State.fill(edit self, at: Moment, is_day_set: Bool) {
  @people.put("sue", sue_from(at))
  @layout = Frozen.of(layout_with([]))
  @wind.set_policy(Policy { limit_mps: 15, calm_minutes: 5 })
  for ago in [5m, 0s] {
    @wind.add(Reading { at: at - ago, speed_mps: 4 })
    logged = WindLogged { speed_mps: 4, gust: false, stopped: [] }
    @entry_count += 1
    @record.put(@entry_count, Entry { at: at - ago, by: "sue", event: :wind_logged(logged) })
  }

  round = opened_round(at, @day_start)
  @rounds.put("peak", round)
  if is_day_set {
    change = DayStartSet { starts_at_utc: @day_start }
    @record.put(3, Entry { at, by: "administrator", event: :day_start_set(change) })
    @entry_count = 3
  }

  opened = Opened { station: "peak", signers: ("sue", "sam"), until: round.day.end() }
  @entry_count += 1
  @record.put(@entry_count, Entry { at, by: "sue", event: :opened(opened) })
}

// ## Release 4, in which setting the day's start stopped no station

data Release4DayStartSet { starts_at_utc: TimeOfDay }
type Release4Event = day_start_set(Release4DayStartSet)
data Release4Entry { at: Moment, by: Text, event: Release4Event }

// The fields that these tests need of its State.
type Release4State {
  people: store.Table<Text, Person> = store.Table(),
  layout: Frozen<Layout> = Frozen.of(Layout.empty()),
  wind: Wind = Wind.new(),
  anemometers: Frozen<Map<Name, Wind>> = Frozen.of(Map()),
  watchers: Frozen<Watchers> = Frozen.of(Map()),
  day_start: TimeOfDay = TimeOfDay { hour: 0, minute: 0, second: 0, ms: 0 },
  day_start_entry: Int? = none,
  rounds: store.Table<Name, Round> = store.Table(),
  record: store.Table<Int, Release4Entry, store.OnDisk> = store.Table(),
  entry_count: Int = 0,
}

Release4State is store.Tables

Release4State is saved_state.Stored {
  fn rules(_before: Release4State, _after: Release4State, edit _tx: Tx) {}
}

const release_4 = saved_state.Database<Release4State>.new()

fn Release4State.fill(edit self, at: Moment) {
  @people.put("sue", sue_from(at))
  layout = layout_with([base, summit])
  var winds = Winds { line: @wind, anemometers: @anemometers, watchers: @watchers }
  winds = winds.with_layout(layout, @layout)
  winds = winds.with_policy(Policy { limit_mps: 15, calm_minutes: 5 }, layout)
  for ago in [5m, 0s] {
    for name in layout.anemometers.keys() {
      winds = winds.with_reading(name, Reading { at: at - ago, speed_mps: 4 })
    }
  }

  @layout = Frozen.of(layout)
  @wind = winds.line
  @anemometers = winds.anemometers
  @watchers = winds.watchers
  @rounds.put("peak", opened_round(at, @day_start.plus(3h)))
  for since_midnight in [3h, 12h] {
    @day_start = TimeOfDay.from_ms_since_midnight(since_midnight.ms())
    @entry_count += 1
    @day_start_entry = @entry_count
    event = Release4Event.day_start_set(Release4DayStartSet { starts_at_utc: @day_start })
    @record.put(@entry_count, Release4Entry { at, by: "administrator", event })
  }
}

// ## Upgrading

fn fill_and_close<S: saved_state.Stored>(
  release: saved_state.Database<S>,
  fill: fn(edit S, Moment),
) {
  release.change(rules.no_caller(), (state, tx) => fill(edit state, tx.now))
  release.close()
}

// Each store is opened here, since a closure sees only the one that's open where it's written.
fn OlderData.save(self) -> u8 {
  match self {
    :release_1_day_unset | :release_1_day_set => {
      with saved_state.Store = saved_state_disk.open(release_1) {
        fill_and_close(release_1, (state, at) => state.fill(at, self is :release_1_day_set))
      }
    }
    :release_4_day_moved => {
      with saved_state.Store = saved_state_disk.open(release_4) {
        fill_and_close(release_4, (state, at) => state.fill(at))
      }
    }
  }

  0
}

// Has another program save the data, and starts the server on it a minute later.
fn with_older_data(older: OlderData, scene: fn()) {
  scenarios.run(
    main.main,
    autostart: false,
    settings: ["ADMIN_TOKEN={admin_token}"],
    other_programs: _ => older.save() catch _ { 1 },
    scene: () => {
      expect run_command("", program: "earlier-release").exit_code == 0
      move_clock(1m)
      start([])
      if each(false, true) {
        kill()
        start([])
      }

      scene()
    },
  )
}

test "in older data the day's start is set just if the record says so, and no station closes" {
  older = each(OlderData.release_1_day_set, OlderData.release_1_day_unset)
  with_older_data(older, () => {
    sue = with_token("sue", sues_token)
    (day, check) = (sue.get("/day"), sue.post("/stations/valley/checks/brakes", ""))
    if older is :release_1_day_set {
      expect day.text_at("starts_at_utc") == "00:00:00" and check.status() == 201
    } else {
      expect day.json_at("starts_at_utc") == "null" and check.text_at("error") == "day_not_set"
    }

    expect is_open("peak") and opens(sue, "peak").json_at("obstacles") == `[]`
    expect sue.post("/stations/peak/checks/brakes", "").text_at("error") == "already_checked"
    expect signs(sue, "peak").text_at("error") == "already_open"
  })
}

test "older data has a single series, which starts afresh once anemometers have come and gone" {
  with_older_data(:release_1_day_set, () => {
    sue = with_token("sue", sues_token)
    peak = sue.get("/stations/peak")
    expect is_open("peak") and peak.text_at("wind") == "calm"
    expect peak.json_at("anemometers") == `{}` and sue.get("/wind").json_at("anemometers") == `{}`
    readings = sue.get("/record?kind=wind_logged")
    expect readings.int_at("entries.size") == 2
    expect readings.json_at("entries.0.event")
      == `{"kind":"wind_logged","speed_mps":4.00,"gust":false,"stopped":[]}`
    expect log_wind(sue, 4).status() == 201 and log_at(sue, "base").status() == 404

    expect stopped_by(set_anemometers([base, summit])) == `["peak"]`
    expect sue.get("/stations/peak").json_at("anemometers") == `{"base":"stale","summit":"stale"}`

    expect set_anemometers([]).status() == 201
    wind = sue.get("/wind")
    expect wind.text_at("condition") == "stale" and wind.json_at("latest") == "null"
  })
}

test "a permit in older data runs to the end of its day, beside a new one that has minutes" {
  with_older_data(:release_1_day_set, () => {
    sue = with_token("sue", sues_token)
    expect sue.get("/stations/peak").text_at("permit.until") == "2027-03-02T00:00:00.000Z"
    expect sue.get("/record?station=peak").json_at("entries.0.event")
      == `{"kind":"opened","station":"peak","signers":["sue","sam"],"until":"2027-03-02T00:00:00.000Z"}`
    Crew { line: :short, oli: sue, sue, sam: hire_signer("sam") }.check_and_sign("valley")
    expect opens_for(sue, "valley", 2).status() == 200
    move_clock(2m)
    expect not is_open("valley") and is_open("peak")
  })
}

test "time stands still at older data's latest reading, even for the layout that drops it" {
  with_older_data(:release_1_day_set, () => {
    latest = admin().get("/wind").text_at("latest.at")
    move_clock(-90s)
    reply = set_anemometers([base, summit])
    expect stopped_by(reply) == `["peak"]` and reply.text_at("at") == latest
  })
}

test "a station from before an older change of the day's start is open until it's set again" {
  with_older_data(:release_4_day_moved, () => {
    sue = with_token("sue", sues_token)
    peak = sue.get("/stations/peak")
    expect is_open("peak") and peak.text_at("permit.until") == "2027-03-02T03:00:00.000Z"
    expect peak.json_at("anemometers") == `{"base":"calm","summit":"calm"}`
    older = sue.get("/record?kind=day_start_set")
    expect older.int_at("entries.size") == 2
    for i in 0..2 { expect older.json_at("entries.{i}.event.stopped") == `[]` }

    expect sue.post("/stations/valley/checks/brakes", "").status() == 201
    expect stopped_by(start_days_at("12:00")) == `["peak"]` and not is_open("peak")
    expect sue.get("/stations/valley").json_at("checks_left") == `[]`
  })
}
