// The terms that the rules are written in. The routes' claims and the record's rules use them too.
part of safety

// ## Time

pub fn is_today(round: Round, now: Moment) -> Bool {
  round.day.start <= now < round.day.start + 24h
}

// A round ends with its day, or with the minutes that it was opened for if they're up sooner.
pub fn end_of(round: Round) -> Moment {
  day_end = round.day.start + 24h
  min(round.minutes_end else day_end, day_end)
}

pub fn has_run_out(round: Round, now: Moment) -> Bool {
  round.minutes_end is some(end) and end <= now
}

// Whether this is the time of day at which days start.
fn is_morning(state: State, at: Moment) -> Bool {
  at - at.round_down(24h) == Duration.from_ms(state.day_start.ms_since_midnight())
}

pub spec fn is_on_time(state: State, round: Round?, now: Moment) -> Bool {
  round is some(kept) and kept.day.start <= now and is_morning(state, kept.day.start)
}

// ## The wind

// Whether no reading was taken in the ten minutes up to now.
pub fn is_silent(wind: Wind, now: Moment) -> Bool {
  not (wind.latest is some(latest) and latest.at <= now and now - latest.at <= 10m)
}

// Whether any source that the station relies on is silent.
pub fn is_gap(winds: Winds, station: Name, now: Moment) -> Bool {
  claim result == winds.has_gap(station, now)

  if winds.anemometers.is_empty() { return is_silent(winds.line, now) }
  winds.anemometers.any((name, wind) => is_silent(wind, now) and winds.relies_on(station, name))
}

fn has_same_limits(was: Winds, winds: Winds) -> Bool {
  winds.line.policy == was.line.policy
    and winds.watchers == was.watchers
    and was.anemometers.all((name, _) => winds.anemometers.has(name))
    and winds.anemometers.all((name, wind) => {
      was.anemometers.get(name) is some(earlier) and earlier.policy == wind.policy
    })
}

fn has_new_reading(was: Winds, winds: Winds) -> Bool {
  (winds.line.latest is not none and winds.line.latest != was.line.latest)
    or winds.anemometers.any((name, wind) => {
      wind.latest is not none and wind.latest != was.anemometers.get(name)?.latest
    })
}

// Whether no source that the station relies on has a latest reading that's over its limit.
pub spec fn is_sheltered(winds: Winds, layout: Layout, station: Name) -> Bool {
  opaque
  every source: Name? {
    if layout.relies_on(station, source)
        and winds.line.policy is some(policy)
        and winds.at(source)?.latest is some(latest) {
      latest.speed_mps <= layout.policy_at(source, policy).limit_mps
    }
  }
}

// Whether each source that the station relies on has a reading from the last ten minutes.
pub spec fn is_measured(winds: Winds, layout: Layout, station: Name, now: Moment) -> Bool {
  opaque
  every source: Name? {
    if layout.relies_on(station, source) {
      winds.at(source) is some(wind) and not is_silent(wind, now)
    }
  }
}

// ## Faults and the layout

pub spec fn is_clear_of_faults(state: State, station: Name) -> Bool {
  every section: Name, fault: Int {
    if state.faults.row((section, fault)) is not none {
      not state.layout.depends_on(station, section)
    }
  }
}

// Whether the station has the same checklist in both, and depends on the same sections.
pub spec fn is_laid_out_alike(was: Layout, layout: Layout, station: Name) -> Bool {
  layout.stations.get(station)?.checklist == was.stations.get(station)?.checklist
    and every section: Name {
      layout.depends_on(station, section) == was.depends_on(station, section)
    }
}

pub spec fn relies_alike(was: Layout, layout: Layout, station: Name) -> Bool {
  every source: Name? {
    layout.relies_on(station, source) == was.relies_on(station, source)
  }
}

// ## What still counts in a round

pub fn is_ended_by_gap(winds: Winds, station: Name, round: Round, now: Moment) -> Bool {
  round.closed_by_gap or (round.permit is not none and is_gap(winds, station, now))
}

// Whether what's in this stored round still counts.
pub fn stands(winds: Winds, station: Name, round: Round, now: Moment) -> Bool {
  is_today(round, now)
    and not has_run_out(round, now)
    and not is_ended_by_gap(winds, station, round, now)
}

// Whether these are the same round. One that has run out, or that a gap has ended, stays ended or
// is replaced.
fn continues(winds: Winds, station: Name, was: Round, round: Round, now: Moment) -> Bool {
  was.day == round.day
    and (not (has_run_out(was, now) or is_ended_by_gap(winds, station, was, now))
      or (round.permit == was.permit
        and round.closed_by_gap == was.closed_by_gap
        and round.minutes_end == was.minutes_end))
}

// What had been done in this round, before the change.
pub fn done_before(
  winds: Winds,
  station: Name,
  old_round: Round?,
  round: Round,
  now: Moment,
) -> Round {
  if old_round is some(was) and continues(winds, station, was, round, now) {
    was
  } else {
    Round { day: round.day, closed_by_gap: false, minutes_end: none }
  }
}

fn is_given_now(round: Round, by: Str, at: Moment, tx: Tx, now: Moment) -> Bool {
  by == tx.user_id and at == now and is_today(round, now)
}

// ## Signing and opening

fn may_sign(state: State, name: Str, now: Moment) -> Bool {
  state.people.get(name) is some(person)
    and person.role is :supervisor
    and person.qualified_until is some(until)
    and now < until
}

// This leaves faults to `faults_block`, by which a station that's blocked has no round at all.
fn is_ready(state: State, name: Name, round: Round, now: Moment) -> Bool {
  station = state.layout.stations.get(name) else return false
  state.day_start_entry is not none
    and stands(state.winds(), name, round, now)
    and round.permit is none
    and station.checklist.all(item => round.checks.has(item))
    and state.winds().condition(name, now) is :calm
}

fn is_signed_by(state: State, round: Round, signers: (Text, Text), now: Moment) -> Bool {
  (first, second) = signers
  first != second
    and round.signatures.has(first)
    and round.signatures.has(second)
    and may_sign(state, first, now)
    and may_sign(state, second, now)
}

// Whether a station that's closed has all that it needs to open.
pub spec fn may_open(state: State, station: Name, now: Moment) -> Bool {
  state.rounds.row(station) is some(round)
    and is_clear_of_faults(state, station)
    and is_ready(state, station, round, now)
    and any first: Text, second: Text { is_signed_by(state, round, (first, second), now) }
}
