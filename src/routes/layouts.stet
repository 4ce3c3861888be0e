// The routes for the layout, which the administrator replaces as a whole.
import error
import server/http { Request, Response, SignedIn, Staff }
import server/verbs { Verbs }
import ./record { confirm }
import /src/access
import /src/model/events { LayoutSet }
import /src/model/layout { Layout, watching_every_section_is_enough }
import /src/model/names { Name }
import /src/safety
import /src/state {
  database, is_after_gust, is_current, is_hit_by_gust, is_unaffected, State, write,
}

pub fn add_routes(edit router: http.Router<Text>) {
  router.read("GET /layout", show_layout)

  // This leaves room and time for the largest layout that the types allow.
  // allow(mass-assignment): the administrator sets every field of the layout.
  router.with(
    http.Options { max_body: 4_000_000, cpu: 2s },
    group => group.write("PUT /layout", set_layout),
  )
}

fn show_layout(_: SignedIn<Text>, request: Request) -> Layout {
  database.read(request, state => copy state.layout.value)
}

fn set_layout(caller: Staff<Text>, request: Request, layout: Layout) -> Response {
  check_layout(layout)
  write(request, caller, (state, tx) => {
    access.check_administrator(tx)
    check_faults_stay_on_line(state, layout)
    stopped = replace_layout(edit state, layout, state.time_of(tx))
    confirm(edit state, tx, :layout_set(LayoutSet { layout, stopped }))
  })
}

// These two checks have claims so that the rules' proofs needn't look inside them.
fn check_layout(layout: Layout) {
  claim if succeeds { layout.measures_every_station() }

  error.check(
    layout.is_complete(),
    "a station or an anemometer depends on something that isn't in the layout",
    code: "unknown_dependency",
  )
  error.check(layout.is_watched(), "a section has no anemometer", code: "unwatched_section")
  proof watching_every_section_is_enough(layout)
}

fn check_faults_stay_on_line(state: State, layout: Layout) {
  claim if succeeds and safety.faults_are_on_line(state) {
    every section: Name, fault: Int {
      if state.faults.row((section, fault)) is not none { layout.sections.has(section) }
    }
  }

  if state.layout.sections.any(
    section => state.has_fault(section) and not layout.sections.has(section)
  ) {
    fail error.conflict("a section with an open fault can't be removed", code: "open_fault")
  }
}

// Returns the stations that this stops.
fn replace_layout(edit state: State, layout: Layout, now: Moment) -> List<Name> {
  claim identical(state.layout.value, layout) and state.latest_entry_at == now
  claim identical(state.winds(), (old state).winds().with_layout(layout, old state.layout))
  claim every name: Name {
    if is_unaffected(old state, layout, state.winds(), name) {
      is_after_gust(state.winds(), name, old state.rounds.row(name), state.rounds.row(name), now)
        and result.has(name) == is_hit_by_gust(state.winds(), name, old state.rounds.row(name), now)
    } else {
      state.rounds.row(name) is none
        and result.has(name)
          == is_current((old state).winds(), name, old state.rounds.row(name), now)
    }
  }

  // The next two follow from that, but the proofs about the record don't find them unaided.
  // Each station that's listed had a round that still counted, and lost it or its signatures.
  claim every name in result {
    old state.rounds.row(name) is some(was)
      and safety.stands((old state).winds(), name, was, now)
      and if state.rounds.row(name) is some(round) {
        round.signatures.is_empty() and not was.signatures.is_empty()
      }
  }

  // A station that's still open wasn't touched.
  claim every name: Name {
    if state.rounds.row(name) is some(round) and round.permit is not none {
      identical(state.rounds.row(name), old state.rounds.row(name))
        and not result.has(name)
        and safety.is_laid_out_alike(old state.layout, state.layout, name)
    }
  }

  claim if safety.winds_suit_layout(old state) {
    safety.rounds_suit_anemometers(old state, state)
      and safety.wind_spares_others(old state, state, now)
  }

  winds = state.winds().with_layout(layout, state.layout)
  proof safety.sources_answer_for_layouts(state.winds(), state.layout, winds, layout)
  proof safety.winds_answer_for_layout(state.winds(), state.layout, now)
  proof safety.winds_answer_for_layout(winds, layout, now)
  changed = state.stop_changed_stations(layout, winds, now)
  state.hold_time(now)
  state.layout = Frozen.of(layout)
  state.set_winds(winds)

  // A lower limit can make an anemometer's latest reading a gust.
  (changed + state.stop_if_gusting(now)).sorted()
}
