// Helpers for the tests that hand `State.rules` a change that no route would make.
import server/saved_state { Tx }
import ./access
import ./model/days { Day }
import ./model/events { Event }
import ./model/layout { Anemometer, Layout, Station }
import ./model/names { Name }
import ./model/person { Person }
import ./model/rounds { Mark, Permit, Round }
import ./model/wind { Policy, Reading, Speed }
import ./state { Fault, State, empty_state }

pub const now = Moment.from_seconds(1_800_000_000)
pub const today = Day { start: now - 8h }
pub const supervisor = Person { role: :supervisor, token_hash: none }
pub const broken_strand = Fault { at: now, by: "oli", description: "a broken strand" }
pub const fair_permit = Permit { at: now, by: "oli", signers: ("sue", "sam") }

pub fn tx_of(user: Str) -> Tx {
  role = if user == access.administrator_name { access.administrator_role } else { 0 }
  saved_state.fake_tx(user, now, role)
}

// Returns the name of the first rule that `user` breaks by this edit and its entry in the record,
// or "" if it's allowed.
pub fn broken_rule(before: State, user: Str, event: Event?, make_edit: fn(edit State)) -> Text {
  var after = copy before, tx = tx_of(user)
  make_edit(edit after)
  if event is some(recorded) { _ = after.write_down(tx, recorded) }
  saved_state.run_rules(before, after, edit tx)
  tx.broken_rule?.text() else ""
}

// Sue, Sam and Kim are qualified, Lea's qualification has just run out, and Oli is an operator.
pub fn staffed() -> State {
  var state = empty_state()
  for (name, until) in [("sue", now + 1h), ("sam", now + 1h), ("kim", now + 1h), ("lea", now)] {
    state.people.put(name, Person { ..supervisor, token_hash: "{name}'s", qualified_until: until })
  }

  state.people.put("oli", Person { role: :operator, token_hash: none })
  state
}

pub const ready_round = Round {
  day: today,
  checks: Map.of_pairs([("brakes", Mark { at: now, by: "oli" })]),
  signatures: Map.of_pairs([("sue", now), ("lea", now), ("sam", now)]),
}

// The lake is ready to open, and nothing has been done at the peak. Neither depends on a section.
pub fn ready_to_open() -> State {
  var state = staffed(), line = Layout.empty()
  line.sections.add("lower")
  for name in ["lake", "peak"] {
    line.stations[name] = Station {
      sections: Set(),
      stations: Set(),
      checklist: Set<Name>.of(["brakes"]),
    }
  }

  state.layout = Frozen.of(line)
  state.day_start_entry = 0  // These tests leave the setup out of the record.
  state.wind.set_policy(Policy { limit_mps: 15, calm_minutes: 1 })
  for at in [now - 1m, now] { state.wind.add(Reading { at, speed_mps: 3 }) }
  state.rounds.put("lake", ready_round)
  state
}

// The lake is open, and the latest reading is from this time.
pub fn open_with_reading_at(at: Moment) -> State {
  var state = ready_to_open()
  edit_round(edit state, round => round.permit = fair_permit)
  state.wind.add(Reading { at, speed_mps: 3 })
  state
}

// The lake is open, and its minutes are up at this time.
pub fn open_until(end: Moment) -> State {
  var state = open_with_reading_at(now)
  edit_round(edit state, round => round.minutes_end = end)
  state
}

pub fn add_reading(edit state: State, anemometer: Name, at: Moment, speed_mps: Speed = 4) {
  state.set_winds(state.winds().with_reading(anemometer, Reading { at, speed_mps }))
}

// The lake is open, and relies on base and summit. Summit's limit is 12, and its latest reading is
// from this time.
pub fn open_with_summit_at(at: Moment) -> State {
  var state = open_with_reading_at(now), line = copy state.layout.value
  line.anemometers["base"] = Anemometer { sections: Set<Name>.of(["lower"]) }
  line.anemometers["summit"] = Anemometer { sections: Set<Name>.of(["lower"]), limit_mps: 12 }
  state.set_winds(state.winds().with_layout(line, state.layout))
  state.layout = Frozen.of(line)
  add_reading(edit state, "summit", at)
  add_reading(edit state, "base", now - 1m)
  state
}

pub fn edit_round(edit state: State, change: fn(edit Round)) {
  expect state.rounds.update("lake", change)
}
