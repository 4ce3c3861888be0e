// These tests break each rule in `State.rules` on purpose. The routes never do, so nothing else
// would notice if a rule were weakened or removed.
import ./model/days { Day }
import ./model/events { PersonAdded }
import ./model/layout { Station }
import ./model/rounds { Mark, Permit }
import ./model/wind { Policy, Reading }

const now = Moment.from_seconds(1_800_000_000)
const some_event = Event.person_added(PersonAdded { person: "sue", role: :supervisor })
const supervisor = Person { role: :supervisor, token_hash: none }

fn tx_of(user: Str) -> Tx {
  role = if user == access.administrator_name { access.administrator_role } else { 0 }
  saved_state.fake_tx(user, now, role)
}

// Returns the name of the rule that `user` breaks by this edit, or "" if it's allowed.
fn broken_if_unrecorded(before: State, user: Str, make_edit: fn(edit State)) -> Text {
  var after = copy before, tx = tx_of(user)
  make_edit(edit after)
  saved_state.run_rules(before, after, edit tx)
  tx.broken_rule?.text() else ""
}

// The same, for an edit that comes with an entry in the record.
fn broken_rule(before: State, user: Str, make_edit: fn(edit State)) -> Text {
  broken_if_unrecorded(before, user, state => {
    make_edit(edit state)
    _ = state.write_down(tx_of(user), some_event)
  })
}

type SetupChange = people | layout | wind_policy | day_start

fn change_setup(edit state: State, change: SetupChange) {
  match change {
    :people => state.people.put("sue", supervisor)
    :wind_policy => state.wind.set_policy(Policy { limit_mps: 99, calm_minutes: 1 })
    :day_start => state.day_start = state.day_start.plus(1h)
    :layout =>
      state.layout = Frozen.of(Layout { ..Layout.empty(), sections: Set<Name>.of(["spur"]) })
  }
}

test "only the administrator changes the setup" {
  change = each(SetupChange.all)
  expect broken_rule(State {}, "administrator", state => change_setup(edit state, change)) == ""
  expect broken_rule(State {}, "sue", state => change_setup(edit state, change))
    == "only the administrator changes the setup"
}

test "the record is only added to, in the caller's name" {
  rule = "the record is only added to, in the caller's name"
  var before = State {}
  _ = before.write_down(tx_of("sam"), some_event)
  entry = Entry { at: now, by: "sue", event: some_event }
  expect broken_rule(before, "sue", state => state.record.remove(1)) == rule
  expect broken_rule(before, "sue", state => state.record.put(1, entry)) == rule
  expect broken_rule(before, "sam", state => state.record.put(9, entry)) == rule
  expect broken_rule(before, "sue", state => state.record.put(9, Entry { ..entry, at: now - 1s }))
    == rule
}

test "every change is recorded" {
  change = each(SetupChange.all)
  expect broken_if_unrecorded(State {}, "administrator", state => change_setup(edit state, change))
    == "every change is recorded"
}

const broken_strand = Fault { at: now, by: "oli", description: "a broken strand" }

// Sue, Sam and Kim are qualified, Lea's qualification has just run out, and Oli is an operator.
fn staffed() -> State {
  var state = State {}
  for (name, until) in [("sue", now + 1h), ("sam", now + 1h), ("kim", now + 1h), ("lea", now)] {
    state.people.put(name, Person { ..supervisor, qualified_until: until })
  }

  state.people.put("oli", Person { role: :operator, token_hash: none })
  state
}

test "only a qualified supervisor clears a fault" {
  var before = staffed()
  before.faults.put(("lower", 1), broken_strand)
  expect broken_rule(before, "sue", state => state.faults.remove(("lower", 1))) == ""
  expect broken_rule(
    before,
    each("lea", "administrator"),
    state => state.faults.remove(("lower", 1)),
  ) == "only a qualified supervisor clears a fault"
}

test "a fault says who reported it, and when" {
  rule = "a fault says who reported it, and when"
  var before = staffed()
  before.faults.put(("lower", 7), broken_strand)
  expect broken_rule(before, "oli", state => state.faults.put(("lower", 1), broken_strand)) == ""

  (number, fault) = each(
    (1, Fault { ..broken_strand, by: "sam" }),
    (1, Fault { ..broken_strand, at: now - 1ms }),
    (7, Fault { ..broken_strand, by: "sue", description: "a scratch" }),
  )
  expect broken_rule(
    before,
    if number == 7 { "sue" } else { "oli" },
    state => state.faults.put(("lower", number), fault),
  ) == rule
}

const today = Day { start: now - 8h }

const ready_round = Round {
  day: today,
  checks: Map.of_pairs([("brakes", Mark { at: now, by: "oli" })]),
  signatures: Map.of_pairs([("sue", now), ("lea", now), ("sam", now)]),
}

fn ready_to_open() -> State {
  var state = staffed(), line = Layout.empty()
  line.stations["lake"] = Station {
    sections: Set(),
    stations: Set(),
    checklist: Set<Name>.of(["brakes"]),
  }

  state.layout = Frozen.of(line)
  state.wind.set_policy(Policy { limit_mps: 15, calm_minutes: 1 })
  for at in [now - 1m, now] { state.wind.add(Reading { at, speed_mps: 3 }) }
  state.rounds.put("lake", ready_round)
  state
}

fn edit_round(edit state: State, change: fn(edit Round)) {
  expect state.rounds.update("lake", change)
}

test "people check and sign in their own names, for today" {
  rule = "people check and sign in their own names, for today"
  user = each("kim", "sue")
  expected = if user == "kim" { "" } else { rule }
  expect broken_rule(
    ready_to_open(),
    user,
    state => edit_round(edit state, round => round.signatures["kim"] = now),
  ) == expected
  expect broken_rule(
    ready_to_open(),
    user,
    state => edit_round(edit state, round => round.checks["doors"] = Mark { at: now, by: "kim" }),
  ) == expected
  expect broken_rule(
    ready_to_open(),
    user,
    state => edit_round(edit state, round => round.day.start += 1h),
  ) == rule
}

test "a check or a signature can't be backdated" {
  rule = "people check and sign in their own names, for today"
  (before, earlier) = (ready_to_open(), now - 1ms)
  signer = each("kim", "sue")
  expect broken_rule(
    before,
    signer,
    state => edit_round(edit state, round => round.signatures[signer] = earlier),
  ) == rule
  mark = Mark { at: earlier, by: "oli" }
  expect broken_rule(
    before,
    "oli",
    state => edit_round(edit state, round => round.checks[each("brakes", "doors")] = mark),
  ) == rule
}

fn broken_by_starting(day: Day) -> Text {
  var before = ready_to_open()
  before.rounds.remove("lake")
  broken_rule(before, "oli", state => state.rounds.put("lake", Round {
    day,
    checks: ready_round.checks,
  }))
}

test "a round's day starts at the time that was set" {
  expect broken_by_starting(today) == ""
  expect broken_by_starting(Day { start: each(now, today.start + 1ms, today.start - 1h) })
    == "a round's day starts at the time that was set"
}

type Flaw = unchecked | gust | settling | unsigned | yesterday

fn spoil(edit state: State, flaw: Flaw) {
  match flaw {
    :unchecked => edit_round(edit state, round => round.checks = Map())
    :gust => state.wind.add(Reading { at: now, speed_mps: 16 })
    :settling => state.wind.set_policy(Policy { limit_mps: 15, calm_minutes: 2 })
    :unsigned => edit_round(edit state, round => round.signatures = Map.of_pairs([("sue", now)]))
    :yesterday => edit_round(edit state, round => round.day.start -= 24h)
  }
}

fn broken_by_signing(before: State, signer: Str) -> Text {
  broken_rule(
    before,
    signer,
    state => edit_round(edit state, round => round.signatures[signer] = now),
  )
}

test "only a qualified supervisor signs, and only for a station that's ready" {
  rule = "only a qualified supervisor signs, and only for a station that's ready"
  var state = ready_to_open()
  edit_round(edit state, round => round.signatures = Map())
  expect broken_by_signing(state, "kim") == ""
  for other in ["lea", "oli", "administrator"] { expect broken_by_signing(state, other) == rule }

  spoil(edit state, each(Flaw.unchecked, Flaw.gust, Flaw.settling))
  expect broken_by_signing(state, "kim") == rule
}

const fair_permit = Permit { at: now, by: "oli", signers: ("sue", "sam") }

fn broken_by_permit(before: State, permit: Permit) -> Text {
  broken_rule(before, "oli", state => edit_round(edit state, round => round.permit = permit))
}

fn broken_by_opening(before: State, first: Str, second: Str) -> Text {
  broken_by_permit(before, Permit { ..fair_permit, signers: (first, second) })
}

test "a permit says who asked for it, and when, and is never rewritten" {
  rule = "a station opens only when it's ready"
  var state = ready_to_open()
  expect broken_by_permit(state, Permit { ..fair_permit, by: "sue" }) == rule
  expect broken_by_permit(state, Permit { ..fair_permit, at: now - 1ms }) == rule

  edit_round(edit state, round => round.permit = Permit { ..fair_permit, at: now - 1m })
  expect broken_by_permit(state, fair_permit) == rule
}

test "a station opens only when it's ready" {
  rule = "a station opens only when it's ready"
  var state = ready_to_open()
  expect broken_by_opening(state, "sue", "sam") == ""
  expect broken_by_opening(state, "sue", "sue") == rule
  expect broken_by_opening(state, "sue", "lea") == rule
    and broken_by_opening(state, "lea", "sue") == rule

  spoil(edit state, each(Flaw.all))
  expect broken_by_opening(state, "sue", "sam") == rule
    and broken_by_opening(state, "sam", "sue") == rule
}
