// These tests make the record and the rest of the data disagree, in each way that a route might.
import time { TimeOfDay }
import ./changes {
  add_reading, open_with_summit_at, broken_rule, broken_strand, edit_round, fair_permit, now,
  open_until, open_with_reading_at, ready_round, ready_to_open, supervisor, today, tx_of,
}
import ./model/events {
  AboutPerson, CheckDone, DayStartSet, FaultCleared, FaultReported, LayoutSet, Opened, PersonAdded,
  PolicySet, Qualified, ShutDown, Signed, WindLogged,
}
import ./model/layout { Layout }
import ./model/rounds { Round }
import ./model/wind { Policy }
import ./state { empty_state }

const untrue = "an entry says what happened"

// One fair change for each kind of entry.
table Deed      | by: Str {
  hire          | "administrator"
  replace_token | "administrator"
  revoke_token  | "administrator"
  qualify       | "administrator"
  disqualify    | "administrator"
  add_section   | "administrator"
  set_policy    | "administrator"
  set_day       | "administrator"
  log_wind      | "oli"
  report        | "oli"
  clear         | "sue"
  check         | "oli"
  sign          | "kim"
  open          | "oli"
  shut_down     | "oli"
}

const lenient = Policy { limit_mps: 99, calm_minutes: 1 }
const three_oclock = TimeOfDay { hour: 3, minute: 0, second: 0, ms: 0 }

fn longer_line() -> Layout {
  Layout { ..ready_to_open().layout.value, sections: Set<Name>.of(["lower", "upper"]) }
}

fn at_first() -> State {
  var state = ready_to_open()
  state.faults.put(("lower", 7), broken_strand)
  state
}

fn edit_kim(edit state: State, change: fn(edit Person)) {
  expect state.people.update("kim", change)
}

fn Deed.do(self, edit state: State) {
  match self {
    :hire => state.people.put("max", supervisor)
    :replace_token => edit_kim(edit state, kim => kim.token_hash = "new")
    :revoke_token => state.people.put("kim", supervisor)
    :qualify => edit_kim(edit state, kim => kim.qualified_until = now + 9h)
    :disqualify => edit_kim(edit state, kim => kim.qualified_until = none)
    :add_section => state.layout = Frozen.of(longer_line())
    :set_policy => state.wind.set_policy(lenient)
    :set_day => {
      state.day_start = three_oclock
      state.day_start_entry = 1
    }
    :log_wind => state.wind.add(Reading { at: now, speed_mps: 4 })
    :report => state.faults.put(("lower", 1), broken_strand)
    :clear => state.faults.remove(("lower", 7))
    :check => state.rounds.put("peak", Round { day: today, checks: ready_round.checks })
    :sign => edit_round(edit state, round => round.signatures["kim"] = now)
    :open => edit_round(edit state, round => round.permit = fair_permit)
    :shut_down => state.rounds.remove("lake")
  }
}

const calm = WindLogged { speed_mps: 4, gust: false, stopped: [] }

const report = FaultReported {
  section: "lower",
  fault: 1,
  description: "a broken strand",
  stopped: [],
}

const opening = Opened { station: "lake", signers: ("sue", "sam"), until: now + 16h }

table Deed.event(self) -> Event {
  :hire          => :person_added(PersonAdded { person: "max", role: :supervisor })
  :replace_token => :token_replaced(AboutPerson { person: "kim" })
  :revoke_token  => :token_revoked(AboutPerson { person: "kim" })
  :qualify       => :qualified(Qualified { person: "kim", until: now + 9h })
  :disqualify    => :disqualified(AboutPerson { person: "kim" })
  :add_section   => :layout_set(LayoutSet { layout: longer_line(), stopped: [] })
  :set_policy    => :wind_policy_set(PolicySet { policy: lenient, stopped: [] })
  :set_day       => :day_start_set(DayStartSet { starts_at_utc: three_oclock })
  :log_wind      => :wind_logged(calm)
  :report        => :fault_reported(report)
  :clear         => :fault_cleared(FaultCleared { section: "lower", fault: 7, note: "spliced" })
  :check         => :check_done(CheckDone { station: "peak", item: "brakes" })
  :sign          => :signed(Signed { station: "lake" })
  :open          => :opened(opening)
  :shut_down     => :shut_down(ShutDown { station: "lake", reason: "a door jammed" })
}

fn Deed.broken_if_recorded_as(self, event: Event?) -> Text {
  broken_rule(at_first(), @by, event, state => @do(edit state))
}

test "each fair change is allowed, with its own entry" {
  deed = each(Deed.all)
  expect deed.broken_if_recorded_as(deed.event()) == ""
}

test "every change is recorded" {
  expect each(Deed.all).broken_if_recorded_as(none) == "every change is recorded"
}

test "nothing is recorded that wasn't done" {
  // The rules can't tell whether a new token is the same as the old, which is one chance in 2^256.
  deed = each(Deed.all.filter(deed => deed is not :replace_token))
  expect broken_rule(at_first(), deed.by, deed.event(), _ => {}) == untrue
}

test "an entry has the right details" {
  (deed, event) = each(
    (Deed.hire, Event.person_added(PersonAdded { person: "max", role: :operator })),
    (Deed.revoke_token, Event.token_replaced(AboutPerson { person: "kim" })),
    (Deed.revoke_token, Event.disqualified(AboutPerson { person: "kim" })),
    (Deed.disqualify, Event.token_revoked(AboutPerson { person: "kim" })),
    (Deed.qualify, Event.qualified(Qualified { person: "kim", until: now + 1h })),
    (Deed.log_wind, Event.wind_logged(WindLogged { ..calm, speed_mps: 3 })),
    (Deed.log_wind, Event.wind_logged(WindLogged { ..calm, gust: true })),
    (Deed.report, Event.fault_reported(FaultReported { ..report, description: "a scratch" })),
    (Deed.report, Event.fault_reported(FaultReported { ..report, fault: 7 })),
    (Deed.check, Event.check_done(CheckDone { station: "peak", item: "doors" })),
    (Deed.sign, Event.signed(Signed { station: "peak" })),
    (Deed.open, Event.opened(Opened { ..opening, station: "peak" })),
    (Deed.open, Event.opened(Opened { ..opening, signers: ("sue", "kim") })),
    (Deed.open, Event.opened(Opened { ..opening, until: now + 1h })),
  )
  expect deed.broken_if_recorded_as(event) == untrue
}

test "a reading is counted as it's recorded, and at that time" {
  (at, recorded) = each((now - 1ms, calm), (now, WindLogged { ..calm, speed_mps: 16, gust: true }))
  reading = Reading { at, speed_mps: 4 }
  expect broken_rule(
    at_first(),
    "oli",
    Event.wind_logged(recorded),
    state => state.wind.add(reading),
  ) == untrue
}

test "a reading counts for the anemometer in its entry, and is judged by that one's limit" {
  (anemometer, gust) =
    (each(Name.of("summit"), Name.of("base"), Name.of("mast"), none), each(true, false))
  logged = WindLogged { anemometer, speed_mps: 13, gust, stopped: ["lake"] }
  expect broken_rule(open_with_summit_at(now), "oli", Event.wind_logged(logged), state => {
    add_reading(edit state, "summit", now, 13)
    state.rounds.remove("lake")
  }) == if anemometer == "summit" and gust { "" } else { untrue }
}

test "a shutdown leaves no checks or signatures, even at a station that was closed" {
  left = each(Round { ..ready_round, signatures: Map() }, Round { ..ready_round, checks: Map() })
  expect broken_rule(
    at_first(),
    "oli",
    Deed.shut_down.event(),
    state => state.rounds.put("lake", left),
  ) == untrue
}

test "the record is only added to, in the caller's name" {
  rule = "the record is only added to, in the caller's name"
  event = Deed.shut_down.event()
  var before = empty_state()
  _ = before.write_down(tx_of("sam"), event)
  entry = Entry { at: now, by: "sue", event }
  expect broken_rule(before, "sue", event, state => state.record.remove(1)) == rule
  expect broken_rule(before, "sue", event, state => state.record.put(1, entry)) == rule
  expect broken_rule(
    before,
    "sue",
    each(some(copy event), none),
    state => state.record.put(9, entry),
  ) == rule
  expect broken_rule(before, "sue", event, state => _ = state.write_down(tx_of("sue"), event))
    == rule
  for tx in [tx_of("sam"), saved_state.fake_tx("sue", now - 61s)] {
    expect broken_rule(before, "sue", none, state => _ = state.write_down(tx, event)) == rule
  }

  expect broken_rule(before, "sue", none, state => {
    number = state.write_down(tx_of("sue"), event)
    state.record.put(number, Entry { ..entry, at: now - 1s })
  }) == rule
}

test "the day's start counts as set only by its entry" {
  number = each(some(1), some(2), none)
  expect broken_rule(at_first(), "administrator", Deed.hire.event(), state => {
    Deed.hire.do(edit state)
    state.day_start_entry = number
  }) == "the day's start counts as set only by its entry"
}

fn Deed.is_about_kim(self) -> Bool {
  self is :replace_token | :revoke_token | :qualify | :disqualify
}

test "no change slips in under the entry for another" {
  (shown, hidden) = (each(Deed.all), each(Deed.all))
  if shown == hidden or shown.by != hidden.by { return }

  // After the first of these, the second has nothing left to change.
  if (shown, hidden) is (:revoke_token, :disqualify) | (:shut_down, :open) { return }

  // A layout's entry also says what becomes of the wind's limits.
  is_same_row = (shown.is_about_kim() and hidden.is_about_kim())
    or (shown, hidden) is (:open, :shut_down) | (:add_section, :set_policy)
  expect broken_rule(at_first(), shown.by, shown.event(), state => {
    shown.do(edit state)
    hidden.do(edit state)
  }) == if is_same_row { untrue } else { "every change is recorded" }
}

fn broken_by_gust(before: State, stopped: List<Name>, make_edit: fn(edit State)) -> Text {
  gust = WindLogged { speed_mps: 16, gust: true, stopped }
  broken_rule(before, "oli", Event.wind_logged(gust), state => {
    state.wind.add(Reading { at: now, speed_mps: 16 })
    make_edit(edit state)
  })
}

fn lapse(edit state: State) { edit_round(edit state, round => round.signatures = Map()) }

test "an entry lists just the stations that it stopped" {
  expect broken_by_gust(at_first(), ["lake"], lapse) == ""
  expect broken_by_gust(at_first(), [], lapse) == "every change is recorded"
  expect broken_by_gust(at_first(), ["lake", "peak"], lapse) == untrue
  expect broken_by_gust(at_first(), ["lake"], _ => {}) == untrue
}

test "a station that a gap closed is listed by the reading, and by nothing else" {
  before = open_with_reading_at(now - 11m)
  is_listed = each(true, false)
  stopped: List<Name> = if is_listed { ["lake"] } else { [] }
  expect broken_rule(before, "oli", Event.wind_logged(WindLogged { ..calm, stopped }), state => {
    Deed.log_wind.do(edit state)
    state.rounds.remove("lake")
  }) == if is_listed { "" } else { "every change is recorded" }

  expect broken_rule(
    before,
    "oli",
    Event.fault_reported(FaultReported { ..report, stopped }),
    state => {
      Deed.report.do(edit state)
      state.rounds.remove("lake")
    },
  ) == if is_listed { untrue } else { "" }
}

test "an opening's entry says when its minutes are up, or its day if that's sooner" {
  (end, fair) = each((now + 30m, now + 30m), (now + 24h, today.end()))
  until = each(now + 30m, today.end(), now + 24h)
  expect broken_rule(at_first(), "oli", Event.opened(Opened { ..opening, until }), state => {
    Deed.open.do(edit state)
    edit_round(edit state, round => round.minutes_end = end)
  }) == if until == fair { "" } else { untrue }
}

test "a station is listed just until its permit runs out, even if a gap had closed it" {
  (end, is_listed) = (each(now, now + 1ms), each(true, false))
  var before = open_until(end)
  if each(false, true) { before.wind.add(Reading { at: now - 11m, speed_mps: 3 }) }
  rule = broken_by_gust(
    before,
    if is_listed { ["lake"] } else { [] },
    state => state.rounds.remove("lake"),
  )
  expect rule == match (end == now, is_listed) {
    (true, true) => untrue
    (false, false) => "every change is recorded"
    else => ""
  }
}

type Loss = check | signature | round | false_gap

test "nothing that a station has done today goes missing without an entry that says so" {
  loss = each(Loss.all)
  expect broken_rule(at_first(), "oli", Deed.check.event(), state => {
    Deed.check.do(edit state)
    match loss {
      :check => edit_round(edit state, round => round.checks = Map())
      :signature => edit_round(edit state, round => _ = round.signatures.swap_remove("sam"))
      :round => state.rounds.remove("lake")
      :false_gap => edit_round(edit state, round => round.closed_by_gap = true)
    }
  }) == "every change is recorded"
}

test "only the crew works on the line" {
  deed = each(Deed.all.filter(deed => deed.by == "oli"))
  var before = at_first()
  before.people.remove("oli")
  expect broken_rule(before, "oli", deed.event(), state => deed.do(edit state))
    == "only the crew works on the line"
}
