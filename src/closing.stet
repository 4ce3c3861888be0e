// All that closes a station, or voids what has been done to open it.
part of state

// ## Time passing
// The end of a day, the end of a permit's minutes and a gap close a station with no write. Its row
// stays, and no longer counts, until a later change removes it.

// A gap shuts down each open station that relies on those readings. Nothing is saved as it begins,
// so the permit may still be in the row.
fn State.is_closed_by_gap(self, station: Name, round: Round, now: Moment) -> Bool {
  round.closed_by_gap or (round.permit is not none and @winds().has_gap(station, now))
}

fn State.still_counts(self, station: Name, round: Round, now: Moment) -> Bool {
  round.day.includes(now) and now < round.end() and not @is_closed_by_gap(station, round, now)
}

// Returns the station's round, which is a new one if nothing that has been done still counts.
pub fn State.current_round(self, station: Name, now: Moment) -> Round {
  if @rounds.get(station) is some(round) and @still_counts(station, round, now) { return round }
  Round { day: days.day_of(now, @day_start) }
}

spec fn is_hit_by_gap(winds: Winds, station: Name, old_round: Round?, now: Moment) -> Bool {
  old_round is some(was) and safety.is_ended_by_gap(winds, station, was, now)
}

// Removes the rounds that a gap has ended, and returns their stations. This has to come before a
// reading is added, or their permits would count again.
pub fn State.forget_rounds_closed_by_gap(edit self, now: Moment) -> List<Name> {
  claim every name: Name {
    result.has(name) == is_hit_by_gap(@winds(), name, old @rounds.row(name), now)
      and if result.has(name) {
        @rounds.row(name) is none
      } else {
        identical(@rounds.row(name), old @rounds.row(name))
      }
  }

  closed = @rounds.all().keys().filter(station => {
    @rounds.read(station, round => @is_closed_by_gap(station, round, now)) == true
  })

  for station in closed { @rounds.remove(station) }
  closed
}

// Removes the rounds whose time is up, so that setting the clock back can't revive them.
pub fn State.forget_past_rounds(edit self, now: Moment) {
  claim every name: Name {
    if old @rounds.row(name) is some(was) and now < was.end() {
      identical(@rounds.row(name), old @rounds.row(name))
    } else {
      @rounds.row(name) is none
    }
  }

  spec earlier = @rounds
  stations = @rounds.all().keys()
  for done, station in stations {
    invariant every name: Name {
      if stations[done..].has(name) or (earlier.row(name) is some(was) and now < was.end()) {
        identical(@rounds.row(name), earlier.row(name))
      } else {
        @rounds.row(name) is none
      }
    }

    if @rounds.read(station, round => round.end() <= now) == true { @rounds.remove(station) }
  }
}

// ## Shutdowns

// On a station that's closed, this voids the checks and signatures so far.
pub fn State.shut_down(edit self, station: Name) { @rounds.remove(station) }

// ## Faults, layouts and the day's start
// Each picks the stations whose rounds it ends, and returns those that this stops.

// Whether ending this round would void anything.
pub spec fn is_current(winds: Winds, station: Name, old_round: Round?, now: Moment) -> Bool {
  old_round is some(was) and safety.stands(winds, station, was, now)
}

// Whether a station that's spared is as it was, and any other has lost its round, and is listed
// just if that still counted.
spec fn is_stopped_unless(
  is_spared: Bool,
  station: Name,
  before: State,
  after: State,
  stopped: List<Name>,
  now: Moment,
) -> Bool {
  (old_round, new_round) = (before.rounds.row(station), after.rounds.row(station))
  if is_spared {
    identical(new_round, old_round) and not stopped.has(station)
  } else {
    new_round is none
      and stopped.has(station) == is_current(before.winds(), station, old_round, now)
  }
}

// Voids all that has been done to open these stations. Returns those where any of it still counted.
fn State.end_rounds(edit self, stations: [Name], now: Moment) -> List<Name> {
  claim every name: Name {
    is_stopped_unless(not stations.has(name), name, old self, self, result, now)
  }

  stopped = stations.filter(station => {
    @rounds.get(station) is some(round) and @still_counts(station, round, now)
  })

  for station in stations { @rounds.remove(station) }
  stopped
}

pub fn State.stop_blocked_stations(edit self, now: Moment) -> List<Name> {
  claim every name: Name {
    is_stopped_unless(safety.is_clear_of_faults(self, name), name, old self, self, result, now)
  }

  blocked = @rounds.all().keys().filter(station => @is_blocked(station))
  @end_rounds(blocked, now)
}

pub spec fn is_unaffected(state: State, layout: Layout, winds: Winds, station: Name) -> Bool {
  safety.is_laid_out_alike(state.layout, layout, station)
    and winds.has_same_sources(state.winds(), station)
}

// A station starts its round again if it no longer has the checklist, the sections and the
// anemometers that it was checked for. This has to come before `layout` and `winds` are stored.
pub fn State.stop_changed_stations(
  edit self,
  layout: Layout,
  winds: Winds,
  now: Moment,
) -> List<Name> {
  claim every name: Name {
    is_stopped_unless(is_unaffected(self, layout, winds, name), name, old self, self, result, now)
  }

  changed = @rounds.all().keys().filter(station => {
    not (winds.has_same_sources(@winds(), station) and is_same_station(@layout, layout, station))
  })

  @end_rounds(changed, now)
}

fn is_same_station(was: Layout, layout: Layout, name: Name) -> Bool {
  claim result == safety.is_laid_out_alike(was, layout, name)

  layout.stations.get(name)?.checklist == was.stations.get(name)?.checklist
    and layout.sections_behind(name) == was.sections_behind(name)
}

// A round could outlast the next start of a day if its own day began at another time, or by a clock
// that was ahead.
pub fn State.stop_other_days(edit self, now: Moment) -> List<Name> {
  claim every name: Name {
    is_on_time = safety.is_on_time(self, old @rounds.row(name), now)
    is_stopped_unless(is_on_time, name, old self, self, result, now)
  }

  off_time = @rounds.all().keys().filter(station => {
    @rounds.read(station, round => round.day.began_at(@day_start, now)) == false
  })

  @end_rounds(off_time, now)
}

// ## Gusts

spec fn has_lapsed(was: Round, round: Round) -> Bool {
  round.day == was.day
    and identical(round.checks, was.checks)
    and round.signatures.is_empty()
    and round.permit is none
    and round.closed_by_gap == was.closed_by_gap
    and round.minutes_end == was.minutes_end
}

pub spec fn is_after_gust(
  winds: Winds,
  station: Name,
  old_round: Round?,
  new_round: Round?,
  now: Moment,
) -> Bool {
  if not winds.has_gust(station) { return identical(new_round, old_round) }
  was = old_round else return new_round is none
  if was.permit is not none and safety.is_gap(winds, station, now) {
    marker = Round { day: was.day, closed_by_gap: true, minutes_end: was.minutes_end }
    return identical(new_round, some(marker))
  }

  if was.permit is not none { return new_round is none }
  if was.signatures.is_empty() { return identical(new_round, old_round) }
  new_round is some(round) and has_lapsed(was, round)
}

pub spec fn is_hit_by_gust(winds: Winds, station: Name, old_round: Round?, now: Moment) -> Bool {
  old_round is some(was)
    and winds.has_gust(station)
    and safety.stands(winds, station, was, now)
    and (was.permit is not none or not was.signatures.is_empty())
}

// Where a latest reading is a gust, each open station that relies on it shuts down, and each closed
// one's signatures lapse. Returns the stations that this stops.
pub fn State.stop_if_gusting(edit self, now: Moment) -> List<Name> {
  claim every name: Name {
    is_after_gust(@winds(), name, old @rounds.row(name), @rounds.row(name), now)
  }

  claim every name: Name {
    result.has(name) == is_hit_by_gust(@winds(), name, old @rounds.row(name), now)
  }

  var stopped = List<Name>()
  spec earlier = @rounds
  stations = @rounds.all().keys()
  for done, station in stations {
    invariant every name: Name {
      stopped.has(name)
        == (not stations[done..].has(name)
          and is_hit_by_gust(@winds(), name, earlier.row(name), now))
    }

    invariant every name: Name {
      if stations[done..].has(name) {
        identical(@rounds.row(name), earlier.row(name))
      } else {
        is_after_gust(@winds(), name, earlier.row(name), @rounds.row(name), now)
      }
    }

    if not @winds().has_gust(station) { continue }
    round = @rounds.get(station) else panic("its key was just listed")
    if round.permit is not none and @winds().has_gap(station, now) {
      // The limit was lowered during a gap, which had closed the station first.
      marker = Round { day: round.day, closed_by_gap: true, minutes_end: round.minutes_end }
      @rounds.put(station, marker)
    } else if round.permit is not none {
      @rounds.remove(station)
    } else if not round.signatures.is_empty() {
      @rounds.put(station, Round { ..round, signatures: Map() })
    } else {
      continue
    }

    if @still_counts(station, round, now) { stopped.push(station) }
  }

  stopped
}

// ## Changed tokens

spec fn is_without(signer: Str, old_round: Round?, new_round: Round?) -> Bool {
  was = old_round else return new_round is none
  new_round is some(round)
    and round.day == was.day
    and identical(round.checks, was.checks)
    and round.permit == was.permit
    and round.closed_by_gap == was.closed_by_gap
    and round.minutes_end == was.minutes_end
    and not round.signatures.has(signer)
    and round.signatures.size <= was.signatures.size
    and every other: Text {
      other == signer or round.signatures.get(other) == was.signatures.get(other)
    }
}

// A token may be changed because it was stolen, so what it has signed can no longer open a station.
pub fn State.void_signatures_of(edit self, signer: Str) {
  claim every name: Name { is_without(signer, old @rounds.row(name), @rounds.row(name)) }

  spec earlier = @rounds
  stations = @rounds.all().keys()
  for done, station in stations {
    invariant every name: Name {
      if stations[done..].has(name) {
        identical(@rounds.row(name), earlier.row(name))
      } else {
        is_without(signer, earlier.row(name), @rounds.row(name))
      }
    }

    var round = @rounds.get(station) else panic("its key was just listed")
    if round.signatures.swap_remove(signer) is not none { @rounds.put(station, round) }
  }
}
