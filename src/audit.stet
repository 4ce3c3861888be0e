// How the record has to agree with the rest of the stored data. `State.rules` applies these.
import server/saved_state { Tx }
import ./access
import ./model/events { Entry, Event }
import ./model/names { Name }
import ./model/person { Person }
import ./model/rounds { Mark, Permit, Round }
import ./model/wind { Reading }
import ./model/winds { Winds }
import ./safety { done_before, end_of, has_run_out, is_ended_by_gap, is_today }
import ./state { Fault, State }

// Returns the entry that the change adds, if it adds one.
pub fn new_entry(before: State, after: State) -> Entry? {
  if after.entry_count == before.entry_count { return none }
  after.record.get(after.entry_count)
}

// A change adds one entry at most, under the next number, so the record is in the order of events.
pub fn record_only_grows(before: State, after: State, entry: Entry?, tx: Tx, now: Moment) -> Bool {
  is_numbered = if entry is some(added) {
    after.entry_count - 1 == before.entry_count
      and added.by == tx.user_id
      and added.at == now
      and after.latest_entry_at == added.at
  } else {
    after.entry_count == before.entry_count and after.latest_entry_at == before.latest_entry_at
  }

  is_numbered and after.record.all_changes(before.record, (number, old_entry, _) => {
    old_entry is none and entry is not none and number == after.entry_count
  })
}

// That entry may be an old one, which is found as the server starts.
pub fn day_start_has_entry(before: State, after: State) -> Bool {
  after.day_start_entry == before.day_start_entry
    or (after.day_start_entry is some(number)
      and after.record.get(number)?.event is some(:day_start_set(_)))
}

// Whether what the entry says is so.
pub fn is_true(before: State, after: State, entry: Entry) -> Bool {
  Entry { at, by, event } = entry
  if not stopped_by(event).all(station => was_stopped(before, after, station, entry)) {
    return false
  }

  match event {
    :person_added(added) => added.person != access.administrator_name
      and not before.people.has(added.person)
      and after.people.get(added.person) is some(person)
      and person.role == added.role
      and person.qualified_until is none
    :token_replaced(about) => before.people.get(about.person) is some(was)
      and after.people.get(about.person)?.token_hash is some(hash)
      and after.people.get(about.person) == Person { ..was, token_hash: hash }
    :token_revoked(about) => before.people.get(about.person) is some(was)
      and after.people.get(about.person) == Person { role: was.role, token_hash: none }
    :qualified(given) => before.people.get(given.person) is some(was)
      and after.people.get(given.person) == Person { ..was, qualified_until: given.until }
    :disqualified(about) => before.people.get(about.person) is some(was)
      and after.people.get(about.person) == Person { ..was, qualified_until: none }
    :layout_set(change) => after.layout.value == change.layout
      and after.winds() == before.winds().with_layout(change.layout, before.layout)
    :day_start_set(change) =>
      after.day_start == change.starts_at_utc and after.day_start_entry == after.entry_count
    :wind_policy_set(change) =>
      after.winds() == before.winds().with_policy(change.policy, before.layout)
    :wind_logged(logged) => before.winds().at(logged.anemometer) is some(wind)
      and logged.gust == (wind.policy is some(policy) and logged.speed_mps > policy.limit_mps)
      and after.winds() == before.winds()
        .with_reading(logged.anemometer, Reading { at, speed_mps: logged.speed_mps })
    :fault_reported(report) => report.fault == after.entry_count
      and before.layout.sections.has(report.section)
      and after.faults.get((report.section, report.fault))
        == Fault { at, by, description: report.description }
    :fault_cleared(repair) => before.faults.has((repair.section, repair.fault))
      and not after.faults.has((repair.section, repair.fault))
    :check_done(check) => after.rounds.get(check.station) is some(round)
      and round.checks.get(check.item) == Mark { at, by }
    :signed(signed) =>
      after.rounds.get(signed.station) is some(round) and round.signatures.get(by) == at
    :opened(opened) => after.rounds.get(opened.station) is some(round)
      and round.permit == Permit { at, by, signers: opened.signers }
      and opened.until == end_of(round)
    :shut_down(shutdown) => not after.rounds.has(shutdown.station)
  }
}

// The stations that an entry lists as stopped.
pub fn stopped_by(event: Event) -> [Name] {
  match event {
    :layout_set(change) => change.stopped
    :wind_policy_set(change) => change.stopped
    :day_start_set(change) => change.stopped
    :wind_logged(logged) => logged.stopped
    :fault_reported(report) => report.stopped
    else => []
  }
}

// Whether the station lost today's round, or all of its signatures. If a gap closed it, only a
// reading may list it. Once its time is up, nothing may.
fn was_stopped(before: State, after: State, station: Name, entry: Entry) -> Bool {
  was = before.rounds.get(station) else return false
  if end_of(was) <= entry.at { return false }
  if is_ended_by_gap(before.winds(), station, was, entry.at) {
    return entry.event is :wind_logged(_) and not after.rounds.has(station)
  }

  if not is_today(was, entry.at) { return false }
  round = after.rounds.get(station) else return true
  round.signatures.is_empty() and not was.signatures.is_empty()
}

// Whether the entry is about each thing that changed. `is_true` then holds it to the details.
pub fn is_recorded(before: State, after: State, entry: Entry?, now: Moment) -> Bool {
  Entry { event, .. } = entry else return is_unchanged(before, after)
  after.people.all_changes(before.people, (name, _, _) => is_about_person(event, name))
    and (event is :layout_set(_) or after.layout == before.layout)
    and (event is :wind_logged(_) | :wind_policy_set(_) | :layout_set(_)
      or after.winds() == before.winds())
    and (event is :day_start_set(_) or after.day_start == before.day_start)
    and after.faults.all_changes(before.faults, (key, _, _) => is_about_fault(event, key))
    and after.rounds.all_changes(before.rounds, (station, old_round, new_round) => {
      shows_gains(event, before.winds(), station, old_round, new_round, now)
        and shows_losses(event, before.winds(), station, old_round, new_round, now)
    })
}

fn is_unchanged(before: State, after: State) -> Bool {
  safety.has_same_setup(before, after)
    and after.winds() == before.winds()
    and after.faults.all_changes(before.faults, (_, _, _) => false)
    and after.rounds.all_changes(before.rounds, (_, _, _) => false)
}

fn is_about_person(event: Event, name: Str) -> Bool {
  match event {
    :person_added(added) => added.person == name
    :qualified(given) => given.person == name
    :token_replaced(about) | :token_revoked(about) | :disqualified(about) => about.person == name
    else => false
  }
}

fn is_about_fault(event: Event, key: (Text, Int)) -> Bool {
  match event {
    :fault_reported(report) => report.section == key.0 and report.fault == key.1
    :fault_cleared(repair) => repair.section == key.0 and repair.fault == key.1
    else => false
  }
}

// Each check, signature and permit that's new is the one in the entry.
fn shows_gains(
  event: Event,
  winds: Winds,
  station: Name,
  old_round: Round?,
  new_round: Round?,
  now: Moment,
) -> Bool {
  round = new_round else return true
  was = done_before(winds, station, old_round, round, now)
  round.checks.all((item, mark) => {
    was.checks.get(item) == mark
      or (event is :check_done(check) and check.station == station and check.item == item)
  })
    and ((event is :signed(signed) and signed.station == station)
      or round.signatures.all((signer, at) => was.signatures.get(signer) == at))
    and ((event is :opened(opened) and opened.station == station)
      or round.permit is none
      or round.permit == was.permit)
}

// A station loses nothing that still counts, unless the entry stops it or changes a signer's token.
// What a gap closed no longer counts, but a reading that drops it has to list it.
fn shows_losses(
  event: Event,
  winds: Winds,
  station: Name,
  old_round: Round?,
  new_round: Round?,
  now: Moment,
) -> Bool {
  was = old_round else return true
  if not is_today(was, now) or has_run_out(was, now) or stopped_by(event).has(station) {
    return true
  }

  if is_ended_by_gap(winds, station, was, now) { return event is not :wind_logged(_) }
  if event is :shut_down(shutdown) and shutdown.station == station { return true }
  new_round is some(round)
    and round.day == was.day
    and not round.closed_by_gap
    and (was.permit is none or round.permit is not none)
    and was.checks.all((item, _) => round.checks.has(item))
    and was.signatures.all((signer, _) => {
      round.signatures.has(signer)
        or (event is :token_replaced(about) | :token_revoked(about) and about.person == signer)
    })
}
