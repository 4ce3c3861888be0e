// What the whole record shows, and why the stored data can be trusted to sum it up. None of this
// runs. `State.rules` has every change keep it true, given the rules for its one entry.
import ./audit
import ./model/events { Entry, Event }
import ./model/layout { Layout }
import ./model/names { Name }
import ./model/rounds { Round }
import ./model/wind { History, Policy, Reading, shows_calm }
import ./model/winds { Winds }
import ./safety
import ./state { State }

spec fn entry_at(state: State, number: Int) -> Entry? {
  if 1 <= number <= state.entry_count { state.record.row(number) } else { none }
}

// The record is as it was, but for this entry at its end.
spec fn adds(before: State, after: State, entry: Entry?) -> Bool {
  after.entry_count == before.entry_count + (if entry is none { 0 } else { 1 })
    and (entry is none or identical(after.record.row(after.entry_count), entry))
    and every number: Int {
      if number <= before.entry_count {
        identical(after.record.row(number), before.record.row(number))
      }
    }
}

// ## The wind

// The source's readings in the first `count` entries, since the last layout that didn't have it.
spec fn history_in(state: State, source: Name?, count: Int) -> History {
  if count <= 0 { return History.empty() }
  earlier = history_in(state, source, count - 1)
  with_entry(earlier, layout_in(state, count - 1), source, entry_at(state, count))
}

// `layout` is the one that was in force before the entry.
spec fn with_entry(earlier: History, layout: Layout, source: Name?, entry: Entry?) -> History {
  added = entry else return earlier
  match added.event {
    :wind_logged(logged) if logged.anemometer == source =>
      earlier.with_reading(Reading { at: added.at, speed_mps: logged.speed_mps })
    :layout_set(change) if not change.layout.has_source(source) => History.empty()
    :layout_set(change) if change.layout.gives_section(source, layout) => earlier.with_new_section()
    else => earlier
  }
}

// The latest layout in the first `count` entries.
spec fn layout_in(state: State, count: Int) -> Layout {
  if count <= 0 { return Layout.empty() }
  if entry_at(state, count)?.event is some(:layout_set(change)) { return change.layout }
  layout_in(state, count - 1)
}

// The latest wind policy in the first `count` entries.
spec fn policy_in(state: State, count: Int) -> Policy? {
  if count <= 0 { return none }
  if entry_at(state, count)?.event is some(:wind_policy_set(change)) { return change.policy }
  policy_in(state, count - 1)
}

spec fn history_of(state: State, source: Name?) -> History {
  history_in(state, source, state.entry_count)
}

pub spec fn wind_matches_record(state: State) -> Bool {
  state.entry_count >= 0
    and identical(state.layout.value, layout_in(state, state.entry_count))
    and state.wind.policy == policy_in(state, state.entry_count)
    and every source: Name? {
      state.winds().series(source).sums_up(history_of(state, source))
    }
}

// Whether each source that the station relies on shows calm by its own recorded readings, since it
// was last given a section, under its own limit and the policy that was last recorded.
pub spec fn record_shows_calm(state: State, station: Name, now: Moment) -> Bool {
  every source: Name? {
    if state.layout.relies_on(station, source) {
      policy_in(state, state.entry_count) is some(policy)
        and shows_calm(history_of(state, source), state.layout.policy_at(source, policy), now)
    }
  }
}

// The wind has taken in this entry, and nothing else.
spec fn wind_follows(before: State, after: State, entry: Entry?) -> Bool {
  added = entry else return after.winds() == before.winds()
  match added.event {
    :wind_logged(logged) => before.winds().at(logged.anemometer) is not none
      and after.winds() == before.winds()
        .with_reading(logged.anemometer, Reading { at: added.at, speed_mps: logged.speed_mps })
    :wind_policy_set(change) => before.winds().with_policy(change.policy, before.layout) returns _
      and after.winds() == before.winds().with_policy(change.policy, before.layout)
    :layout_set(change) => before.winds().with_layout(change.layout, before.layout) returns _
      and after.winds() == before.winds().with_layout(change.layout, before.layout)
    else => after.winds() == before.winds()
  }
}

spec fn layout_follows(before: State, after: State, entry: Entry?) -> Bool {
  if entry?.event is some(:layout_set(change)) {
    identical(after.layout.value, change.layout)
  } else {
    identical(after.layout.value, before.layout.value)
  }
}

proof fn same_series(one: Winds, other: Winds, source: Name?) {
  require one == other
  claim one.series(source) == other.series(source)
}

proof fn series_follows(
  before: State,
  after: State,
  entry: Entry?,
  source: Name?,
  history: History,
) {
  require wind_follows(before, after, entry) and before.winds().series(source).sums_up(history)
  claim after.winds().series(source).sums_up(with_entry(history, before.layout, source, entry))

  was = before.winds()
  added = entry else return same_series(after.winds(), was, source)
  match added.event {
    :wind_logged(logged) => same_series(
      after.winds(),
      was.with_reading(logged.anemometer, Reading { at: added.at, speed_mps: logged.speed_mps }),
      source,
    )
    :wind_policy_set(change) =>
      same_series(after.winds(), was.with_policy(change.policy, before.layout), source)
    :layout_set(change) =>
      same_series(after.winds(), was.with_layout(change.layout, before.layout), source)
    else => same_series(after.winds(), was, source)
  }
}

pub proof fn wind_still_matches(before: State, after: State, entry: Entry?) {
  claim if wind_matches_record(before)
      and adds(before, after, entry)
      and layout_follows(before, after, entry)
      and wind_follows(before, after, entry) {
    wind_matches_record(after)
  } by {
    prove every source: Name? {
      after.winds().series(source).sums_up(history_of(after, source))
    } by {
      series_follows(before, after, entry, source, history_of(before, source))
    }
  }
}

pub proof fn calm_is_on_record(state: State, now: Moment) {
  claim every station: Name {
    if wind_matches_record(state)
        and safety.winds_suit_layout(state)
        and state.winds().condition(station, now) is :calm {
      record_shows_calm(state, station, now)
    }
  }
}

// ## The start of the day

pub spec fn day_matches_record(state: State) -> Bool {
  if state.day_start_entry is some(number) {
    state.record.row(number)?.event is some(:day_start_set(_))
  }
}

pub spec fn record_sets_day(state: State) -> Bool {
  any number: Int { state.record.row(number)?.event is some(:day_start_set(_)) }
}

// ## Openings

// The station's latest opening in the first `count` entries, unless a later one should close it.
spec fn opening_in(state: State, station: Name, count: Int) -> Entry? {
  if count <= 0 { return none }
  entry = try entry_at(state, count)
  if entry.event is :opened(opened) and opened.station == station { return entry }
  if closes(entry.event, state.layout, station) { return none }
  opening_in(state, station, count - 1)
}

spec fn closes(event: Event, layout: Layout, station: Name) -> Bool {
  audit.stopped_by(event).has(station) or match event {
    :shut_down(shutdown) => shutdown.station == station
    :wind_logged(logged) => logged.gust and layout.relies_on(station, logged.anemometer)
    :fault_reported(report) => layout.depends_on(station, report.section)
    else => false
  }
}

// Whether this entry gave the round its permit, on the round's own day.
spec fn gave_permit(entry: Entry?, station: Name, round: Round) -> Bool {
  entry is some(given)
    and given.event is :opened(opened)
    and opened.station == station
    and round.permit is some(permit)
    and permit.at == given.at
    and permit.by == given.by
    and permit.signers == opened.signers
    and round.day.start <= given.at
    and opened.until == safety.end_of(round)
}

pub spec fn permits_match_record(state: State) -> Bool {
  state.entry_count >= 0 and every station: Name {
    if state.rounds.row(station) is some(round) and round.permit is not none {
      gave_permit(opening_in(state, station, state.entry_count), station, round)
    }
  }
}

// Whether the record has an opening of the station, with nothing since that should close it, and
// whose time hasn't run out. That's a day at most.
pub spec fn record_shows_open(state: State, station: Name, now: Moment) -> Bool {
  opening_in(state, station, state.entry_count) is some(entry)
    and entry.event is :opened(opened)
    and now < opened.until <= entry.at + 24h
}

// The station's permit is given by this entry, or was there before and the entry doesn't bear on
// it.
spec fn permit_follows(before: State, after: State, entry: Entry?, station: Name) -> Bool {
  round = after.rounds.row(station) else return true
  if round.permit is none or gave_permit(entry, station, round) { return true }
  before.rounds.row(station) is some(was)
    and was.permit == round.permit
    and was.day == round.day
    and was.minutes_end == round.minutes_end
    and safety.is_laid_out_alike(before.layout, after.layout, station)
    and safety.relies_alike(before.layout, after.layout, station)
    and if entry is some(added) {
      not closes(added.event, after.layout, station)
        and not (added.event is :opened(opened) and opened.station == station)
    }
}

proof fn same_opening(before: State, after: State, entry: Entry?, station: Name, count: Int) {
  require adds(before, after, entry) and count <= before.entry_count
  require safety.is_laid_out_alike(before.layout, after.layout, station)
  require safety.relies_alike(before.layout, after.layout, station)
  claim identical(opening_in(after, station, count), opening_in(before, station, count))

  if count > 0 { same_opening(before, after, entry, station, count - 1) }
}

pub proof fn permits_still_match(before: State, after: State, entry: Entry?) {
  claim if permits_match_record(before)
      and adds(before, after, entry)
      and (every station: Name { permit_follows(before, after, entry, station) }) {
    permits_match_record(after)
  } by {
    prove every station: Name {
      if after.rounds.row(station) is some(round)
          and round.permit is not none
          and not gave_permit(entry, station, round) {
        identical(
          opening_in(after, station, before.entry_count),
          opening_in(before, station, before.entry_count),
        )
      }
    } by {
      same_opening(before, after, entry, station, before.entry_count)
    }
  }
}
