// These tests break each rule in `State.rules` on purpose. The routes never do, so nothing else
// would notice if a rule were weakened or removed.
// audit.tests does the same for the rules about the record, and tries a fair change of each kind.
import ./changes {
  add_reading, open_with_summit_at, broken_rule, broken_strand, edit_round, fair_permit, now,
  open_until, open_with_reading_at, ready_round, ready_to_open, staffed, supervisor, today,
}
import ./model/days { Day }
import ./model/rounds { Mark, Permit }
import ./model/wind { Policy, Reading }

// Leaves the edit out of the record. That rule comes after those that are tested here, so breaking
// it means that they were kept.
fn broken_by(before: State, user: Str, make_edit: fn(edit State)) -> Text {
  rule = broken_rule(before, user, none, make_edit)
  if rule == "every change is recorded" { "" } else { rule }
}

type SetupChange = people | layout | wind_policy | day_start

fn change_setup(edit state: State, change: SetupChange) {
  match change {
    :people => state.people.put("sue", supervisor)
    :wind_policy => state.wind.set_policy(Policy { limit_mps: 99, calm_minutes: 1 })
    :day_start => state.day_start = state.day_start.plus(1h)
    :layout =>
      state.layout = Frozen.of(Layout { ..Layout.empty(), sections: Set<Name>.of(["spur"]) })
  }
}

test "only the administrator changes the setup" {
  change = each(SetupChange.all)
  expect broken_by(State {}, "administrator", state => change_setup(edit state, change)) == ""
  expect broken_by(State {}, "sue", state => change_setup(edit state, change))
    == "only the administrator changes the setup"
}

test "only a qualified supervisor clears a fault" {
  var before = staffed()
  before.faults.put(("lower", 1), broken_strand)
  expect broken_by(before, "sue", state => state.faults.remove(("lower", 1))) == ""
  expect broken_by(before, each("lea", "administrator"), state => state.faults.remove(("lower", 1)))
    == "only a qualified supervisor clears a fault"
}

test "a fault says who reported it, and when" {
  rule = "a fault says who reported it, and when"
  var before = staffed()
  before.faults.put(("lower", 7), broken_strand)
  expect broken_by(before, "oli", state => state.faults.put(("lower", 1), broken_strand)) == ""

  (number, fault) = each(
    (1, Fault { ..broken_strand, by: "sam" }),
    (1, Fault { ..broken_strand, at: now - 1ms }),
    (7, Fault { ..broken_strand, by: "sue", description: "a scratch" }),
  )
  expect broken_by(
    before,
    if number == 7 { "sue" } else { "oli" },
    state => state.faults.put(("lower", number), fault),
  ) == rule
}

test "people check and sign in their own names, for today" {
  rule = "people check and sign in their own names, for today"
  user = each("kim", "sue")
  expected = if user == "kim" { "" } else { rule }
  expect broken_by(
    ready_to_open(),
    user,
    state => edit_round(edit state, round => round.signatures["kim"] = now),
  ) == expected
  expect broken_by(
    ready_to_open(),
    user,
    state => edit_round(edit state, round => round.checks["doors"] = Mark { at: now, by: "kim" }),
  ) == expected
  expect broken_by(
    ready_to_open(),
    user,
    state => edit_round(edit state, round => round.day.start += 1h),
  ) == rule
}

test "a check or a signature can't be backdated" {
  rule = "people check and sign in their own names, for today"
  (before, earlier) = (ready_to_open(), now - 1ms)
  signer = each("kim", "sue")
  expect broken_by(
    before,
    signer,
    state => edit_round(edit state, round => round.signatures[signer] = earlier),
  ) == rule
  mark = Mark { at: earlier, by: "oli" }
  expect broken_by(
    before,
    "oli",
    state => edit_round(edit state, round => round.checks[each("brakes", "doors")] = mark),
  ) == rule
}

fn broken_by_starting(day: Day) -> Text {
  var before = ready_to_open()
  before.rounds.remove("lake")
  broken_by(before, "oli", state => state.rounds.put("lake", Round {
    day,
    checks: ready_round.checks,
  }))
}

test "a round's day starts at the time that was set" {
  expect broken_by_starting(today) == ""
  expect broken_by_starting(Day { start: each(now, today.start + 1ms, today.start - 1h) })
    == "a round's day starts at the time that was set"
}

type Flaw = unchecked | gust | settling | unsigned | yesterday | day_not_set

fn spoil(edit state: State, flaw: Flaw) {
  match flaw {
    :day_not_set => state.day_start_entry = none
    :unchecked => edit_round(edit state, round => round.checks = Map())
    :gust => state.wind.add(Reading { at: now, speed_mps: 16 })
    :settling => state.wind.set_policy(Policy { limit_mps: 15, calm_minutes: 2 })
    :unsigned => edit_round(edit state, round => round.signatures = Map.of_pairs([("sue", now)]))
    :yesterday => edit_round(edit state, round => round.day.start -= 24h)
  }
}

fn broken_by_signing(before: State, signer: Str) -> Text {
  broken_by(
    before,
    signer,
    state => edit_round(edit state, round => round.signatures[signer] = now),
  )
}

test "only a qualified supervisor signs, and only for a station that's ready" {
  rule = "only a qualified supervisor signs, and only for a station that's ready"
  var state = ready_to_open()
  edit_round(edit state, round => round.signatures = Map())
  expect broken_by_signing(state, "kim") == ""
  for other in ["lea", "oli", "administrator"] { expect broken_by_signing(state, other) == rule }

  spoil(edit state, each(Flaw.unchecked, Flaw.gust, Flaw.settling, Flaw.day_not_set))
  expect broken_by_signing(state, "kim") == rule
}

fn broken_by_permit(before: State, permit: Permit) -> Text {
  broken_by(before, "oli", state => edit_round(edit state, round => round.permit = permit))
}

fn broken_by_opening(before: State, first: Str, second: Str) -> Text {
  broken_by_permit(before, Permit { ..fair_permit, signers: (first, second) })
}

test "a permit says who asked for it, and when, and is never rewritten" {
  rule = "a station opens only when it's ready"
  var state = ready_to_open()
  expect broken_by_permit(state, Permit { ..fair_permit, by: "sue" }) == rule
  expect broken_by_permit(state, Permit { ..fair_permit, at: now - 1ms }) == rule

  edit_round(edit state, round => round.permit = Permit { ..fair_permit, at: now - 1m })
  expect broken_by_permit(state, fair_permit) == rule
}

test "a station opens only when it's ready" {
  rule = "a station opens only when it's ready"
  var state = ready_to_open()
  expect broken_by_opening(state, "sue", "sam") == ""
  expect broken_by_opening(state, "sue", "sue") == rule
  expect broken_by_opening(state, "sue", "lea") == rule
    and broken_by_opening(state, "lea", "sue") == rule

  spoil(edit state, each(Flaw.all))
  expect broken_by_opening(state, "sue", "sam") == rule
    and broken_by_opening(state, "sam", "sue") == rule
}

test "a station that closes starts again" {
  var before = ready_to_open()
  edit_round(edit before, round => round.permit = fair_permit)
  expect broken_by(before, "oli", state => state.rounds.remove("lake")) == ""

  left = Round { day: today, checks: ready_round.checks }
  expect broken_by(before, "oli", state => state.rounds.put("lake", left))
    == "a station that closes starts again"
}

test "no permit outlasts a gap" {
  (latest, is_gap) = each((now - 10m, false), (now - 10m - 1ms, true), (now + 61s, true))
  before = open_with_reading_at(latest)
  expect broken_by(before, "oli", state => state.wind.add(Reading { at: now, speed_mps: 3 }))
    == if is_gap { "no permit outlasts a gap" } else { "" }
}

test "no permit outlasts one anemometer's gap, whichever reports next" {
  (latest, is_gap) = each((now - 10m, false), (now - 10m - 1ms, true))
  sender: Name = each("base", "summit")
  expect broken_by(
    open_with_summit_at(latest),
    "oli",
    state => add_reading(edit state, sender, now),
  ) == if is_gap { "no permit outlasts a gap" } else { "" }
}

test "a station opens only when all of its anemometers are calm" {
  var state = open_with_summit_at(now - 1m)
  edit_round(edit state, round => round.permit = none)
  add_reading(edit state, "base", now)
  expect broken_by_opening(state, "sue", "sam") == "a station opens only when it's ready"
  add_reading(edit state, "summit", now)
  expect broken_by_opening(state, "sue", "sam") == ""
}

type Tampering = higher_limit | removal | less_reliance

test "only the administrator changes the anemometers, their limits or who relies on them" {
  tampering = each(Tampering.all)
  expect broken_by(open_with_summit_at(now), "sue", state => match tampering {
    :higher_limit => state.anemometers.edit_value(all => {
      all["summit"].set_policy(Policy { limit_mps: 15, calm_minutes: 1 })
    })
    :removal => state.anemometers.edit_value(all => _ = all.swap_remove("summit"))
    :less_reliance => state.watchers.edit_value(all => all["lake"] = Set<Name>.of(["base"]))
  }) == "only the administrator changes the setup"
}

test "a station that a gap closed starts again from nothing" {
  before = open_with_reading_at(now - 11m)
  checks = Map<Text, Mark>.of_pairs([("brakes", Mark { at: now, by: "kim" })])
  expect broken_by(before, "kim", state => state.rounds.put("lake", Round { day: today, checks }))
    == ""

  left = each(Round { ..ready_round, checks }, Round { ..ready_round, signatures: Map() })
  expect broken_by(before, "kim", state => state.rounds.put("lake", left))
    == "people check and sign in their own names, for today"
}

test "a round gets its minutes only as it opens, and they aren't up already" {
  (permit, end, is_fair) = each<(Permit?, Moment, Bool)>(
    (fair_permit, now + 1m, true),
    (fair_permit, now, false),
    (none, now + 1m, false),
  )
  expect broken_by(ready_to_open(), "oli", state => state.rounds.put("lake", Round {
    ..ready_round,
    permit,
    minutes_end: end,
  })) == if is_fair { "" } else { "a permit's minutes are fixed as it's given" }
}

test "a permit's minutes are never changed, or lost in a gap" {
  rule = "a permit's minutes are fixed as it's given"
  var before = open_until(now + 5m)
  end = each(some(now + 4m), some(now + 6m), none)
  expect broken_by(before, "oli", state => edit_round(edit state, round => round.minutes_end = end))
    == rule

  before.wind.add(Reading { at: now - 11m, speed_mps: 3 })
  marker = Round { day: today, closed_by_gap: true, minutes_end: now + 5m }
  expect broken_by(before, "oli", state => state.rounds.put("lake", marker)) == ""
  expect broken_by(before, "oli", state => state.rounds.put("lake", Round {
    ..marker,
    minutes_end: end,
  })) == rule
}

test "a station whose permit has run out starts again from nothing" {
  before = open_until(now)
  checks = Map<Text, Mark>.of_pairs([("brakes", Mark { at: now, by: "kim" })])
  fresh = Round { day: today, checks }
  expect broken_by(before, "kim", state => state.rounds.put("lake", fresh)) == ""

  marks = "people check and sign in their own names, for today"
  (left, rule) = each(
    (Round { ..ready_round, checks }, marks),
    (Round { ..ready_round, signatures: Map() }, marks),
    (Round { ..fresh, permit: fair_permit }, "a station opens only when it's ready"),
    (Round { ..fresh, minutes_end: now }, "a permit's minutes are fixed as it's given"),
  )
  expect broken_by(before, "kim", state => state.rounds.put("lake", left)) == rule
}

test "a changed token voids its signatures" {
  (token_hash, voided) = (each(some("new"), none), each("sue", "sam"))
  expect broken_by(ready_to_open(), "administrator", state => {
    expect state.people.update("sue", sue => sue.token_hash = token_hash)
    state.void_signatures_of(voided)
  }) == if voided == "sue" { "" } else { "a changed token voids its signatures" }
}
