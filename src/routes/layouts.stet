// The routes for the layout, which the administrator replaces as a whole.
import error
import server/http { Request, Response, SignedIn, Staff }
import server/verbs { Verbs }
import ./record { confirm }
import /src/access
import /src/model/events { LayoutSet }
import /src/model/layout { Layout }
import /src/model/names { Name }
import /src/safety
import /src/state { database, is_current, State, write }

pub fn add_routes(edit router: http.Router<Text>) {
  router.read("GET /layout", show_layout)

  // This leaves room and time for the largest layout that the types allow.
  // allow(mass-assignment): the administrator sets every field of the layout.
  router.with(
    http.Options { max_body: 4_000_000, cpu: 2s },
    group => group.write("PUT /layout", set_layout),
  )
}

fn show_layout(_: SignedIn<Text>, request: Request) -> Layout {
  database.read(request, state => copy state.layout.value)
}

fn set_layout(caller: Staff<Text>, request: Request, layout: Layout) -> Response {
  error.check(
    layout.is_complete(),
    "a station or an anemometer depends on something that isn't in the layout",
    code: "unknown_dependency",
  )
  error.check(layout.is_watched(), "a section has no anemometer", code: "unwatched_section")
  write(request, caller, (state, tx) => {
    access.check_administrator(tx)
    if state.layout.sections.any(
      section => state.has_fault(section) and not layout.sections.has(section)
    ) {
      fail error.conflict("a section with an open fault can't be removed", code: "open_fault")
    }

    stopped = replace_layout(edit state, layout, state.time_of(tx))
    confirm(edit state, tx, :layout_set(LayoutSet { layout, stopped }))
  })
}

// A station starts its round again if it no longer has the checklist and the sections that it was
// checked for. Returns the stations that this stops.
fn replace_layout(edit state: State, layout: Layout, now: Moment) -> List<Name> {
  claim every name: Name {
    if safety.is_laid_out_alike(old state.layout, layout, name) {
      identical(state.rounds.row(name), old state.rounds.row(name))
    } else {
      state.rounds.row(name) is none
    }
  }

  claim every name: Name {
    result.has(name)
      == (is_current(state.wind, old state.rounds.row(name), now)
        and state.rounds.row(name) is none)
  }

  claim identical(state.layout.value, layout)

  var stopped = List<Name>()
  spec earlier = state.rounds
  stations = state.rounds.all().keys()
  for done, name in stations {
    invariant every other: Name {
      if stations[done..].has(other) or safety.is_laid_out_alike(state.layout, layout, other) {
        identical(state.rounds.row(other), earlier.row(other))
      } else {
        state.rounds.row(other) is none
      }
    }

    if not is_same_station(state.layout, layout, name) and state.end_round(name, now) {
      stopped.push(name)
    }
  }

  state.layout = Frozen.of(layout)
  stopped
}

fn is_same_station(was: Layout, layout: Layout, name: Name) -> Bool {
  claim result == safety.is_laid_out_alike(was, layout, name)

  layout.stations.get(name)?.checklist == was.stations.get(name)?.checklist
    and layout.sections_behind(name) == was.sections_behind(name)
}
