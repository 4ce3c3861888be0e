// What the whole record shows, and why the stored data can be trusted to sum it up. None of this
// runs. `State.rules` has every change keep it true, given the rules for its one entry.
import ./audit
import ./model/events { Entry }
import ./model/wind { History, Policy, Reading, shows_calm }
import ./state { State }

// The readings in the first `count` entries.
spec fn readings_in(state: State, count: Int) -> [Reading] {
  if count <= 0 { return [] }
  earlier = readings_in(state, count - 1)
  if entry_at(state, count) is some(entry) and entry.event is :wind_logged(logged) {
    earlier + [Reading { at: entry.at, speed_mps: logged.speed_mps }]
  } else {
    earlier
  }
}

// The latest wind policy in the first `count` entries.
spec fn policy_in(state: State, count: Int) -> Policy? {
  if count <= 0 { return none }
  if entry_at(state, count)?.event is some(:wind_policy_set(change)) { return change.policy }
  policy_in(state, count - 1)
}

spec fn entry_at(state: State, number: Int) -> Entry? {
  if 1 <= number <= state.entry_count { state.record.row(number) } else { none }
}

spec fn history_of(state: State) -> History {
  History { readings: readings_in(state, state.entry_count) }
}

pub spec fn wind_matches_record(state: State) -> Bool {
  state.entry_count >= 0
    and state.wind.sums_up(history_of(state).readings)
    and state.wind.policy == policy_in(state, state.entry_count)
}

// Whether the recorded readings show calm, by the policy that was last recorded.
pub spec fn record_shows_calm(state: State, now: Moment) -> Bool {
  policy_in(state, state.entry_count) is some(policy)
    and shows_calm(history_of(state).readings, policy, now)
}

// The record is as it was, but for this entry at its end.
pub spec fn adds(before: State, after: State, entry: Entry?) -> Bool {
  after.entry_count == before.entry_count + (if entry is none { 0 } else { 1 })
    and (entry is none or identical(after.record.row(after.entry_count), entry))
    and every number: Int {
      if number <= before.entry_count {
        identical(after.record.row(number), before.record.row(number))
      }
    }
}

// The wind has taken in this entry, and nothing else.
pub spec fn wind_follows(before: State, after: State, entry: Entry?) -> Bool {
  added = entry else return after.wind == before.wind
  match added.event {
    :wind_logged(logged) => after.wind
      == audit.with_reading(before.wind, Reading { at: added.at, speed_mps: logged.speed_mps })
    :wind_policy_set(change) => after.wind == audit.with_policy(before.wind, change.policy)
    else => after.wind == before.wind
  }
}

proof fn past_wind_stays(before: State, after: State, entry: Entry?, count: Int) {
  require adds(before, after, entry) and count <= before.entry_count
  claim readings_in(after, count) == readings_in(before, count)
  claim policy_in(after, count) == policy_in(before, count)

  if count > 0 { past_wind_stays(before, after, entry, count - 1) }
}

pub proof fn wind_still_matches(before: State, after: State, entry: Entry?) {
  claim if wind_matches_record(before)
      and adds(before, after, entry)
      and wind_follows(before, after, entry) {
    wind_matches_record(after)
  }

  if adds(before, after, entry) { past_wind_stays(before, after, entry, before.entry_count) }
}

pub proof fn calm_is_on_record(state: State, now: Moment) {
  claim if wind_matches_record(state) and state.wind.condition(now) is :calm {
    record_shows_calm(state, now)
  }
}
