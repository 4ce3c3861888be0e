// How the record has to agree with the rest of the stored data. `State.rules` applies these.
import server/saved_state { Tx }
import ./access
import ./model/events { Entry, Event }
import ./model/names { Name }
import ./model/person { Person }
import ./model/rounds { Mark, Permit }
import ./model/wind { Reading }
import ./safety { is_today }
import ./state { Fault, State }

// Returns the entry that the change adds, if it adds one.
pub fn new_entry(before: State, after: State) -> Entry? {
  if after.entry_count == before.entry_count { return none }
  after.record.get(after.entry_count)
}

// A change adds one entry at most, under the next number, so the record is in the order of events.
pub fn record_only_grows(before: State, after: State, entry: Entry?, tx: Tx) -> Bool {
  is_numbered = if entry is some(added) {
    after.entry_count - 1 == before.entry_count and added.by == tx.user_id and added.at == tx.now
  } else {
    after.entry_count == before.entry_count
  }

  is_numbered and after.record.all_changes(before.record, (number, old_entry, _) => {
    old_entry is none and entry is not none and number == after.entry_count
  })
}

// Whether what the entry says is so.
pub fn is_true(before: State, after: State, entry: Entry) -> Bool {
  Entry { at, by, event } = entry
  match event {
    :person_added(added) => added.person != access.administrator_name
      and not before.people.has(added.person)
      and after.people.get(added.person) is some(person)
      and person.role == added.role
      and person.qualified_until is none
    :token_replaced(about) => before.people.get(about.person) is some(was)
      and after.people.get(about.person)?.token_hash is some(hash)
      and after.people.get(about.person) == Person { ..was, token_hash: hash }
    :token_revoked(about) => before.people.get(about.person) is some(was)
      and after.people.get(about.person) == Person { role: was.role, token_hash: none }
    :qualified(given) => before.people.get(given.person) is some(was)
      and after.people.get(given.person) == Person { ..was, qualified_until: given.until }
    :disqualified(about) => before.people.get(about.person) is some(was)
      and after.people.get(about.person) == Person { ..was, qualified_until: none }
    :layout_set(change) => after.layout.value == change.layout
    :day_start_set(change) => after.day_start == change.starts_at_utc
    :wind_policy_set(change) => {
      var expected = before.wind
      expected.set_policy(change.policy)
      after.wind == expected
    }
    :wind_logged(logged) => {
      var expected = before.wind
      expected.add(Reading { at, speed_mps: logged.speed_mps })
      is_over = before.wind.policy is some(policy) and logged.speed_mps > policy.limit_mps
      after.wind == expected and logged.gust == is_over
    }
    :fault_reported(report) => report.fault == after.entry_count
      and before.layout.sections.has(report.section)
      and after.faults.get((report.section, report.fault))
        == Fault { at, by, description: report.description }
    :fault_cleared(repair) => before.faults.has((repair.section, repair.fault))
      and not after.faults.has((repair.section, repair.fault))
    :check_done(check) => after.rounds.get(check.station) is some(round)
      and round.checks.get(check.item) == Mark { at, by }
    :signed(signed) =>
      after.rounds.get(signed.station) is some(round) and round.signatures.get(by) == at
    :opened(opened) => after.rounds.get(opened.station) is some(round)
      and round.permit == Permit { at, by, signers: opened.signers }
      and opened.until == round.day.start + 24h
    :shut_down(shutdown) => not after.rounds.has(shutdown.station)
  }
}
