// The rules that are proved, but never run, since they're about rows that a change may not touch.
part of safety

// ## Faults

// A station that a fault blocks has no permit, no signatures and no checks.
pub spec fn faults_block(state: State) -> Bool {
  every station: Name {
    if state.rounds.row(station) is not none { is_clear_of_faults(state, station) }
  }
}

// A fault stays on the line until it's cleared, so a new layout can't drop its section.
pub spec fn faults_are_on_line(state: State) -> Bool {
  every section: Name, fault: Int {
    if state.faults.row((section, fault)) is not none { state.layout.sections.has(section) }
  }
}

// ## Time

// Once a round's time is up, the one that takes its place has no permit, no signatures and no check
// from before.
pub spec fn past_rounds_start_afresh(before: State, after: State, now: Moment) -> Bool {
  every station: Name {
    if before.rounds.row(station) is some(was)
        and end_of(was) <= now
        and after.rounds.row(station) is some(round)
        and now < end_of(round) {
      round.permit is none
        and round.signatures.is_empty()
        and every _, mark in round.checks { mark.at == now }
    }
  }
}

// No round whose time is up is still stored, so no step of the clock can bring one back.
pub spec fn has_no_past_rounds(state: State, now: Moment) -> Bool {
  every station: Name {
    if state.rounds.row(station) is some(round) { now < end_of(round) }
  }
}

// No check, signature or permit that's stored outlasts the next start of a day.
pub spec fn rounds_end_by_morning(state: State, now: Moment) -> Bool {
  every station: Name, morning: Moment {
    if state.rounds.row(station) is some(round) and now < morning and is_morning(state, morning) {
      end_of(round) <= morning
    }
  }
}

// A station whose day began at the time that's now set is left as it is. Any other starts again.
pub spec fn rounds_suit_day_start(before: State, after: State, now: Moment) -> Bool {
  every station: Name {
    if is_on_time(after, before.rounds.row(station), now) {
      identical(after.rounds.row(station), before.rounds.row(station))
    } else {
      after.rounds.row(station) is none
    }
  }
}

// ## The layout

// A station keeps its round only if it still has the checklist and the sections that it had.
pub spec fn rounds_suit_layout(before: State, after: State) -> Bool {
  every station: Name {
    if after.rounds.row(station) is not none {
      is_laid_out_alike(before.layout, after.layout, station)
    }
  }
}

// The rules that run ask `Winds` what a station relies on, and what the limits are. This holds it
// to the layout.
pub spec fn winds_suit_layout(state: State) -> Bool { state.winds().suit(state.layout) }

// A station that gains or loses an anemometer starts again.
pub spec fn rounds_suit_anemometers(before: State, after: State) -> Bool {
  every station: Name {
    if after.rounds.row(station) is not none { relies_alike(before.layout, after.layout, station) }
  }
}

// ## The wind

// While a latest reading is over its limit, no station that relies on it has a permit or a
// signature.
pub spec fn gusts_close(state: State) -> Bool {
  every station: Name {
    if state.rounds.row(station) is some(round)
        and not is_sheltered(state.winds(), state.layout, station) {
      round.permit is none and round.signatures.is_empty()
    }
  }
}

// A reading, a policy or a layout that leaves a station's setting alone takes nothing from it,
// unless there's a gust or a gap at one of its own sources. Even then, it takes no checks from a
// station that's closed. A round that has run out has nothing left to take.
pub spec fn wind_spares_others(before: State, after: State, now: Moment) -> Bool {
  every station: Name {
    if before.rounds.row(station) is some(was)
        and is_today(was, now)
        and not has_run_out(was, now)
        and not was.closed_by_gap
        and is_laid_out_alike(before.layout, after.layout, station)
        and relies_alike(before.layout, after.layout, station) {
      (if was.permit is none {
        after.rounds.row(station) is some(round) and identical(round.checks, was.checks)
      })
        and if (was.permit is none or is_measured(before.winds(), before.layout, station, now))
            and is_sheltered(after.winds(), after.layout, station) {
              identical(after.rounds.row(station), before.rounds.row(station))
            }
    }
  }
}
