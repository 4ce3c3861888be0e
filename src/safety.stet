// What every change to the stored data has to keep true. `State.rules` applies these. They don't
// call `State.obstacles` or the other helpers that the routes use, so that one slip can't be in
// both.
import server/saved_state { Tx }
import ./model/events { Entry }
import ./model/layout { Layout }
import ./model/names { Name }
import ./model/rounds { Round }
import ./model/wind { Wind }
import ./model/winds { Winds }
import ./state { State }

fn may_sign(state: State, name: Str, now: Moment) -> Bool {
  state.people.get(name) is some(person)
    and person.role is :supervisor
    and person.qualified_until is some(until)
    and now < until
}

pub fn is_today(round: Round, now: Moment) -> Bool {
  round.day.start <= now < round.day.start + 24h
}

// A round ends with its day, or with the minutes that it was opened for if they're up sooner.
pub fn end_of(round: Round) -> Moment {
  day_end = round.day.start + 24h
  min(round.minutes_end else day_end, day_end)
}

pub fn has_run_out(round: Round, now: Moment) -> Bool {
  round.minutes_end is some(end) and end <= now
}

// Whether no reading was taken in the ten minutes up to now.
pub fn is_silent(wind: Wind, now: Moment) -> Bool {
  not (wind.latest is some(latest) and latest.at <= now and now - latest.at <= 10m)
}

// Whether any source that the station relies on is silent.
pub fn is_gap(winds: Winds, station: Name, now: Moment) -> Bool {
  claim result == winds.has_gap(station, now)

  if winds.anemometers.is_empty() { return is_silent(winds.line, now) }
  winds.anemometers.any((name, wind) => is_silent(wind, now) and winds.relies_on(station, name))
}

pub fn is_ended_by_gap(winds: Winds, station: Name, round: Round, now: Moment) -> Bool {
  round.closed_by_gap or (round.permit is not none and is_gap(winds, station, now))
}

// Whether what's in this stored round still counts.
pub fn stands(winds: Winds, station: Name, round: Round, now: Moment) -> Bool {
  is_today(round, now)
    and not has_run_out(round, now)
    and not is_ended_by_gap(winds, station, round, now)
}

pub fn has_same_setup(before: State, after: State) -> Bool {
  after.people.all_changes(before.people, (_, _, _) => false)
    and after.layout == before.layout
    and has_same_limits(before.winds(), after.winds())
    and after.day_start == before.day_start
}

fn has_same_limits(was: Winds, winds: Winds) -> Bool {
  winds.line.policy == was.line.policy
    and winds.watchers == was.watchers
    and was.anemometers.all((name, _) => winds.anemometers.has(name))
    and winds.anemometers.all((name, wind) => {
      was.anemometers.get(name) is some(earlier) and earlier.policy == wind.policy
    })
}

pub fn only_signers_clear_faults(before: State, after: State, tx: Tx, now: Moment) -> Bool {
  may_sign(before, tx.user_id, now)
    or after.faults.all_changes(before.faults, (_, old_fault, _) => old_fault is none)
}

// A fault bears the name of whoever reports it and the time, and stays so until it's cleared.
pub fn faults_are_genuine(before: State, after: State, tx: Tx, now: Moment) -> Bool {
  after.faults.all_changes(before.faults, (_, old_fault, new_fault) => {
    fault = new_fault else return true
    old_fault is none and fault.by == tx.user_id and fault.at == now
  })
}

// A round keeps its day, and a new one is for the day that's under way. A day that began at any
// other time than the administrator's would run on into the next morning.
pub fn days_start_on_time(before: State, after: State, now: Moment) -> Bool {
  after.rounds.all_changes(before.rounds, (station, old_round, new_round) => {
    round = new_round else return true
    (old_round is some(was) and continues(before.winds(), station, was, round, now))
      or (round.closed_by_gap and old_round?.day == round.day)
      or (is_today(round, now) and is_morning(before, round.day.start))
  })
}

// Whether this is the time of day at which days start.
fn is_morning(state: State, at: Moment) -> Bool {
  at - at.round_down(24h) == Duration.from_ms(state.day_start.ms_since_midnight())
}

// Whether these are the same round. One that has run out, or that a gap has ended, stays ended or
// is replaced.
fn continues(winds: Winds, station: Name, was: Round, round: Round, now: Moment) -> Bool {
  was.day == round.day
    and (not (has_run_out(was, now) or is_ended_by_gap(winds, station, was, now))
      or (round.permit == was.permit
        and round.closed_by_gap == was.closed_by_gap
        and round.minutes_end == was.minutes_end))
}

// What had been done in this round, before the change.
pub fn done_before(
  winds: Winds,
  station: Name,
  old_round: Round?,
  round: Round,
  now: Moment,
) -> Round {
  if old_round is some(was) and continues(winds, station, was, round, now) {
    was
  } else {
    Round { day: round.day, closed_by_gap: false, minutes_end: none }
  }
}

// Each check and signature was already in that day's round, or the caller is giving it now. So none
// is forged, backdated, carried over to another day, or brought back once it has lapsed.
pub fn marks_are_genuine(before: State, after: State, tx: Tx, now: Moment) -> Bool {
  after.rounds.all_changes(before.rounds, (station, old_round, new_round) => {
    round = new_round else return true
    was = done_before(before.winds(), station, old_round, round, now)
    round.checks.all((item, mark) => {
      was.checks.get(item) == mark or is_given_now(round, mark.by, mark.at, tx, now)
    })
      and round.signatures.all((signer, at) => {
        was.signatures.get(signer) == at or is_given_now(round, signer, at, tx, now)
      })
  })
}

fn is_given_now(round: Round, by: Str, at: Moment, tx: Tx, now: Moment) -> Bool {
  by == tx.user_id and at == now and is_today(round, now)
}

// A signature was already there, or a qualified supervisor gives it to a station that's ready.
pub fn signatures_are_earned(before: State, after: State, now: Moment) -> Bool {
  after.rounds.all_changes(before.rounds, (station, old_round, new_round) => {
    round = new_round else return true
    was = done_before(before.winds(), station, old_round, round, now)
    round.signatures.all((signer, at) => {
      was.signatures.get(signer) == at
        or (may_sign(before, signer, now) and is_ready(before, station, was, now))
    })
  })
}

// A permit was already there, for the same day, or the caller is given it now, on two signatures.
pub fn permits_are_earned(before: State, after: State, tx: Tx, now: Moment) -> Bool {
  after.rounds.all_changes(before.rounds, (station, old_round, new_round) => {
    round = new_round else return true
    permit = round.permit else return true
    was = done_before(before.winds(), station, old_round, round, now)
    was.permit == permit
      or (is_given_now(round, permit.by, permit.at, tx, now)
        and is_ready(before, station, was, now)
        and is_signed_by(before, was, permit.signers, now))
  })
}

// A round gets its minutes only as it opens, and keeps them, even once a gap has closed it. So no
// permit is lengthened or cut short, and none inherits the minutes of the one before.
pub fn minutes_are_fixed(before: State, after: State, now: Moment) -> Bool {
  after.rounds.all_changes(before.rounds, (station, old_round, new_round) => {
    round = new_round else return true
    if round.closed_by_gap { return round.minutes_end == old_round?.minutes_end }
    was = done_before(before.winds(), station, old_round, round, now)
    round.minutes_end == was.minutes_end
      or (was.permit is none and round.permit is not none and not has_run_out(round, now))
  })
}

// This leaves faults to `faults_block`, by which a station that's blocked has no round at all.
fn is_ready(state: State, name: Name, round: Round, now: Moment) -> Bool {
  station = state.layout.stations.get(name) else return false
  state.day_start_entry is not none
    and stands(state.winds(), name, round, now)
    and round.permit is none
    and station.checklist.all(item => round.checks.has(item))
    and state.winds().condition(name, now) is :calm
}

fn is_signed_by(state: State, round: Round, signers: (Text, Text), now: Moment) -> Bool {
  (first, second) = signers
  first != second
    and round.signatures.has(first)
    and round.signatures.has(second)
    and may_sign(state, first, now)
    and may_sign(state, second, now)
}

// Whether a station that's closed has all that it needs to open.
pub spec fn may_open(state: State, station: Name, now: Moment) -> Bool {
  state.rounds.row(station) is some(round)
    and is_clear_of_faults(state, station)
    and is_ready(state, station, round, now)
    and any first: Text, second: Text { is_signed_by(state, round, (first, second), now) }
}

// A station that closes starts again from nothing, whatever closed it. So by `gusts_close`, a gust
// voids an open station's checks.
pub fn closing_ends_round(before: State, after: State, now: Moment) -> Bool {
  after.rounds.all_changes(before.rounds, (station, old_round, new_round) => {
    round = new_round else return true
    done_before(before.winds(), station, old_round, round, now).permit is none
      or round.permit is not none
  })
}

// A reading from anywhere leaves no permit that a gap has ended, so that none can count again.
pub fn gaps_end_permits(before: State, after: State, now: Moment) -> Bool {
  not has_new_reading(before.winds(), after.winds()) or after.rounds.all().keys().all(station => {
    not is_gap(before.winds(), station, now) or after.rounds.get(station)?.permit is none
  })
}

fn has_new_reading(was: Winds, winds: Winds) -> Bool {
  (winds.line.latest is not none and winds.line.latest != was.line.latest)
    or winds.anemometers.any((name, wind) => {
      wind.latest is not none and wind.latest != was.anemometers.get(name)?.latest
    })
}

// Once a person's token is replaced or revoked, no station has their signature.
pub fn new_tokens_void_signatures(before: State, after: State) -> Bool {
  after.people.all_changes(before.people, (name, old_person, new_person) => {
    was = old_person else return true
    was.token_hash == new_person?.token_hash
      or after.rounds.all().values().all(round => not round.signatures.has(name))
  })
}

// Only the crew works on the line. Who else may do what is in the rules for the setup, for
// signatures and for clearing faults.
pub fn only_crew_works(before: State, entry: Entry?, tx: Tx) -> Bool {
  Entry { event, .. } = entry else return true
  is_work =
    event is :wind_logged(_) | :fault_reported(_) | :check_done(_) | :opened(_) | :shut_down(_)
  not is_work or before.people.has(tx.user_id)
}

// A station keeps its round only if it still has the checklist and the sections that it had.
pub spec fn rounds_suit_layout(before: State, after: State) -> Bool {
  every station: Name {
    if after.rounds.row(station) is not none {
      is_laid_out_alike(before.layout, after.layout, station)
    }
  }
}

// A fault stays on the line until it's cleared, so a new layout can't drop its section.
pub spec fn faults_are_on_line(state: State) -> Bool {
  every section: Name, fault: Int {
    if state.faults.row((section, fault)) is not none { state.layout.sections.has(section) }
  }
}

// A station that a fault blocks has no permit, no signatures and no checks.
pub spec fn faults_block(state: State) -> Bool {
  every station: Name {
    if state.rounds.row(station) is not none { is_clear_of_faults(state, station) }
  }
}

pub spec fn is_clear_of_faults(state: State, station: Name) -> Bool {
  every section: Name, fault: Int {
    if state.faults.row((section, fault)) is not none {
      not state.layout.depends_on(station, section)
    }
  }
}

// The rules that run ask `Winds` what a station relies on, and what the limits are. This holds it
// to the layout.
pub spec fn winds_suit_layout(state: State) -> Bool { state.winds().suit(state.layout) }

// Whether no source that the station relies on has a latest reading that's over its limit.
pub spec fn is_sheltered(winds: Winds, layout: Layout, station: Name) -> Bool {
  opaque
  every source: Name? {
    if layout.relies_on(station, source)
        and winds.line.policy is some(policy)
        and winds.at(source)?.latest is some(latest) {
      latest.speed_mps <= layout.policy_at(source, policy).limit_mps
    }
  }
}

// Whether each source that the station relies on has a reading from the last ten minutes.
pub spec fn is_measured(winds: Winds, layout: Layout, station: Name, now: Moment) -> Bool {
  opaque
  every source: Name? {
    if layout.relies_on(station, source) {
      winds.at(source) is some(wind) and not is_silent(wind, now)
    }
  }
}

// While a latest reading is over its limit, no station that relies on it has a permit or a
// signature.
pub spec fn gusts_close(state: State) -> Bool {
  every station: Name {
    if state.rounds.row(station) is some(round)
        and not is_sheltered(state.winds(), state.layout, station) {
      round.permit is none and round.signatures.is_empty()
    }
  }
}

// A reading, a policy or a layout that leaves a station's setting alone takes nothing from it,
// unless there's a gust or a gap at one of its own sources. Even then, it takes no checks from a
// station that's closed. A round that has run out has nothing left to take.
pub spec fn wind_spares_others(before: State, after: State, now: Moment) -> Bool {
  every station: Name {
    if before.rounds.row(station) is some(was)
        and is_today(was, now)
        and not has_run_out(was, now)
        and not was.closed_by_gap
        and is_laid_out_alike(before.layout, after.layout, station)
        and relies_alike(before.layout, after.layout, station) {
      (if was.permit is none {
        after.rounds.row(station) is some(round) and identical(round.checks, was.checks)
      })
        and if (was.permit is none or is_measured(before.winds(), before.layout, station, now))
            and is_sheltered(after.winds(), after.layout, station) {
              identical(after.rounds.row(station), before.rounds.row(station))
            }
    }
  }
}

// No round whose time is up is still stored, so no step of the clock can bring one back.
pub spec fn has_no_past_rounds(state: State, now: Moment) -> Bool {
  every station: Name {
    if state.rounds.row(station) is some(round) { now < end_of(round) }
  }
}

// No check, signature or permit that's stored outlasts the next start of a day.
pub spec fn rounds_end_by_morning(state: State, now: Moment) -> Bool {
  every station: Name, morning: Moment {
    if state.rounds.row(station) is some(round) and now < morning and is_morning(state, morning) {
      end_of(round) <= morning
    }
  }
}

// A station whose day began at the time that's now set is left as it is. Any other starts again.
pub spec fn rounds_suit_day_start(before: State, after: State, now: Moment) -> Bool {
  every station: Name {
    if is_on_time(after, before.rounds.row(station), now) {
      identical(after.rounds.row(station), before.rounds.row(station))
    } else {
      after.rounds.row(station) is none
    }
  }
}

pub spec fn is_on_time(state: State, round: Round?, now: Moment) -> Bool {
  round is some(kept) and kept.day.start <= now and is_morning(state, kept.day.start)
}

// Once a round's time is up, the one that takes its place has no permit, no signatures and no check
// from before.
pub spec fn past_rounds_start_afresh(before: State, after: State, now: Moment) -> Bool {
  every station: Name {
    if before.rounds.row(station) is some(was)
        and end_of(was) <= now
        and after.rounds.row(station) is some(round)
        and now < end_of(round) {
      round.permit is none
        and round.signatures.is_empty()
        and every _, mark in round.checks { mark.at == now }
    }
  }
}

// A station that gains or loses an anemometer starts again.
pub spec fn rounds_suit_anemometers(before: State, after: State) -> Bool {
  every station: Name {
    if after.rounds.row(station) is not none { relies_alike(before.layout, after.layout, station) }
  }
}

pub spec fn relies_alike(was: Layout, layout: Layout, station: Name) -> Bool {
  every source: Name? {
    layout.relies_on(station, source) == was.relies_on(station, source)
  }
}

// Whether the station has the same checklist in both, and depends on the same sections.
pub spec fn is_laid_out_alike(was: Layout, layout: Layout, station: Name) -> Bool {
  layout.stations.get(station)?.checklist == was.stations.get(station)?.checklist
    and every section: Name {
      layout.depends_on(station, section) == was.depends_on(station, section)
    }
}

// ## Why `Winds` can answer for the layout

proof fn answers_for_station(winds: Winds, layout: Layout, station: Name, now: Moment) {
  require winds.suit(layout)
  claim is_sheltered(winds, layout, station) == not winds.has_gust(station)
  claim is_measured(winds, layout, station, now) == not winds.has_gap(station, now)

  prove layout.relies_on(station, none) == winds.anemometers.is_empty()
}

pub proof fn winds_answer_for_layout(winds: Winds, layout: Layout, now: Moment) {
  claim if winds.suit(layout) {
    every station: Name {
      is_sheltered(winds, layout, station) == not winds.has_gust(station)
        and is_measured(winds, layout, station, now) == not winds.has_gap(station, now)
    }
  } by {
    prove every station: Name {
      is_sheltered(winds, layout, station) == not winds.has_gust(station)
        and is_measured(winds, layout, station, now) == not winds.has_gap(station, now)
    } by {
      answers_for_station(winds, layout, station, now)
    }
  }
}

proof fn same_sources_at(earlier: Winds, was: Layout, winds: Winds, layout: Layout, station: Name) {
  require earlier.suit(was) and winds.suit(layout)
  claim winds.has_same_sources(earlier, station) == relies_alike(was, layout, station)

  prove layout.relies_on(station, none) == winds.anemometers.is_empty()
  prove was.relies_on(station, none) == earlier.anemometers.is_empty()
  prove every name, _ in winds.anemometers.value {
    layout.relies_on(station, name) == winds.relies_on(station, name)
  }

  prove every name, _ in earlier.anemometers.value {
    was.relies_on(station, name) == earlier.relies_on(station, name)
  }
}

pub proof fn sources_answer_for_layouts(earlier: Winds, was: Layout, winds: Winds, layout: Layout) {
  claim if earlier.suit(was) and winds.suit(layout) {
    every station: Name {
      winds.has_same_sources(earlier, station) == relies_alike(was, layout, station)
    }
  } by {
    prove every station: Name {
      winds.has_same_sources(earlier, station) == relies_alike(was, layout, station)
    } by {
      same_sources_at(earlier, was, winds, layout, station)
    }
  }
}
