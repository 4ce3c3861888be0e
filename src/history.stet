// What the whole record shows, and why the stored data can be trusted to sum it up. None of this
// runs. `State.rules` has every change keep it true, given the rules for its one entry.
import ./audit
import ./model/events { Entry, Event }
import ./model/layout { Layout }
import ./model/names { Name }
import ./model/rounds { Round }
import ./model/wind { History, Policy, Reading, shows_calm }
import ./safety
import ./state { State }

spec fn entry_at(state: State, number: Int) -> Entry? {
  if 1 <= number <= state.entry_count { state.record.row(number) } else { none }
}

// The record is as it was, but for this entry at its end.
spec fn adds(before: State, after: State, entry: Entry?) -> Bool {
  after.entry_count == before.entry_count + (if entry is none { 0 } else { 1 })
    and (entry is none or identical(after.record.row(after.entry_count), entry))
    and every number: Int {
      if number <= before.entry_count {
        identical(after.record.row(number), before.record.row(number))
      }
    }
}

// ## The wind

// The readings in the first `count` entries.
spec fn readings_in(state: State, count: Int) -> [Reading] {
  if count <= 0 { return [] }
  earlier = readings_in(state, count - 1)
  if entry_at(state, count) is some(entry) and entry.event is :wind_logged(logged) {
    earlier + [Reading { at: entry.at, speed_mps: logged.speed_mps }]
  } else {
    earlier
  }
}

// The latest wind policy in the first `count` entries.
spec fn policy_in(state: State, count: Int) -> Policy? {
  if count <= 0 { return none }
  if entry_at(state, count)?.event is some(:wind_policy_set(change)) { return change.policy }
  policy_in(state, count - 1)
}

spec fn history_of(state: State) -> History {
  History { readings: readings_in(state, state.entry_count) }
}

pub spec fn wind_matches_record(state: State) -> Bool {
  state.entry_count >= 0
    and state.wind.sums_up(history_of(state).readings)
    and state.wind.policy == policy_in(state, state.entry_count)
}

// Whether the recorded readings show calm, by the policy that was last recorded.
pub spec fn record_shows_calm(state: State, now: Moment) -> Bool {
  policy_in(state, state.entry_count) is some(policy)
    and shows_calm(history_of(state).readings, policy, now)
}

// The wind has taken in this entry, and nothing else.
spec fn wind_follows(before: State, after: State, entry: Entry?) -> Bool {
  added = entry else return after.winds() == before.winds()
  match added.event {
    :wind_logged(logged) => before.winds().at(logged.anemometer) is not none
      and after.winds() == before.winds()
        .with_reading(logged.anemometer, Reading { at: added.at, speed_mps: logged.speed_mps })
    :wind_policy_set(change) =>
      after.winds() == before.winds().with_policy(change.policy, before.layout)
    :layout_set(change) => after.winds() == before.winds().with_layout(change.layout)
    else => after.winds() == before.winds()
  }
}

pub proof fn wind_still_matches(before: State, after: State, entry: Entry?) {
  claim if wind_matches_record(before)
      and adds(before, after, entry)
      and wind_follows(before, after, entry) {
    wind_matches_record(after)
  }
}

pub proof fn calm_is_on_record(state: State, now: Moment) {
  claim if wind_matches_record(state) and state.wind.condition(now) is :calm {
    record_shows_calm(state, now)
  }
}

// ## The start of the day

pub spec fn day_matches_record(state: State) -> Bool {
  if state.day_start_entry is some(number) {
    state.record.row(number)?.event is some(:day_start_set(_))
  }
}

pub spec fn record_sets_day(state: State) -> Bool {
  any number: Int { state.record.row(number)?.event is some(:day_start_set(_)) }
}

// ## Openings

// The station's latest opening in the first `count` entries, unless a later one should close it.
spec fn opening_in(state: State, station: Name, count: Int) -> Entry? {
  if count <= 0 { return none }
  entry = try entry_at(state, count)
  if entry.event is :opened(opened) and opened.station == station { return entry }
  if closes(entry.event, state.layout, station) { return none }
  opening_in(state, station, count - 1)
}

spec fn closes(event: Event, layout: Layout, station: Name) -> Bool {
  audit.stopped_by(event).has(station) or match event {
    :shut_down(shutdown) => shutdown.station == station
    :wind_logged(logged) => logged.gust
    :fault_reported(report) => layout.depends_on(station, report.section)
    else => false
  }
}

// Whether this entry gave the round its permit, on the round's own day.
spec fn gave_permit(entry: Entry?, station: Name, round: Round) -> Bool {
  entry is some(given)
    and given.event is :opened(opened)
    and opened.station == station
    and round.permit is some(permit)
    and permit.at == given.at
    and permit.by == given.by
    and permit.signers == opened.signers
    and round.day.start <= given.at
    and opened.until == round.day.start + 24h
}

pub spec fn permits_match_record(state: State) -> Bool {
  state.entry_count >= 0 and every station: Name {
    if state.rounds.row(station) is some(round) and round.permit is not none {
      gave_permit(opening_in(state, station, state.entry_count), station, round)
    }
  }
}

// Whether the record has an opening of the station, with nothing since that should close it, and
// whose time hasn't run out. That's a day at most.
pub spec fn record_shows_open(state: State, station: Name, now: Moment) -> Bool {
  opening_in(state, station, state.entry_count) is some(entry)
    and entry.event is :opened(opened)
    and now < opened.until <= entry.at + 24h
}

// The station's permit is given by this entry, or was there before and the entry doesn't bear on
// it.
spec fn permit_follows(before: State, after: State, entry: Entry?, station: Name) -> Bool {
  round = after.rounds.row(station) else return true
  if round.permit is none or gave_permit(entry, station, round) { return true }
  before.rounds.row(station) is some(was)
    and was.permit == round.permit
    and was.day == round.day
    and safety.is_laid_out_alike(before.layout, after.layout, station)
    and if entry is some(added) {
      not closes(added.event, after.layout, station)
        and not (added.event is :opened(opened) and opened.station == station)
    }
}

pub proof fn permits_still_match(before: State, after: State, entry: Entry?) {
  claim if permits_match_record(before)
      and adds(before, after, entry)
      and (every station: Name { permit_follows(before, after, entry, station) }) {
    permits_match_record(after)
  }
}
