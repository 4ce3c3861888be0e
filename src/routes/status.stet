// The routes that say how each station stands.
import error
import json { Json }
import server/http { Request, SignedIn }
import server/saved_state
import server/verbs { Verbs }
import /src/history
import /src/model/names { Name }
import /src/model/rounds { Mark, Obstacle }
import /src/model/wind { Condition }
import /src/safety
import /src/state { State, state_and_time }

pub fn add_routes(edit router: http.Router<Text>) {
  router.read("GET /stations", list_stations)
  router.read("GET /stations/:station", show_station)
}

data Signature { at: Moment, by: Text, qualified: Bool }

pub data PermitView { at: Moment, by: Text, signers: (Text, Text), until: Moment }

pub data Status {
  station: Text,
  open: Bool,
  permit: PermitView?,
  obstacles: List<Obstacle>,
  faulty_sections: List<Name>,
  wind: Condition,
  anemometers: Map<Name, Condition>,
  checks_done: Map<Text, Mark>,
  checks_left: List<Name>,
  signatures: List<Signature>,
}

pub Status is Json { writes_null = true }

// Whether the status says `open`, and shows a permit, just when the station has one for today
// that hasn't run out, and that no gap has ended.
pub spec fn is_accurate(status: Status, state: State, name: Name, now: Moment) -> Bool {
  status.station == name
    and if state.rounds.row(name) is some(round)
        and round.permit is some(permit)
        and round.day.start <= now < safety.end_of(round)
        and not safety.is_ended_by_gap(state.winds(), name, round, now) {
          status.open
            and status.permit == PermitView {
              at: permit.at,
              by: permit.by,
              signers: permit.signers,
              until: safety.end_of(round),
            }
        } else {
          not status.open and status.permit is none
        }
}

pub fn status_of(state: State, name: Name, now: Moment) -> Status {
  claim succeeds == state.layout.stations.has(name)
  claim if succeeds { is_accurate(result, state, name, now) }

  // The crew is never told "open" behind a fault, in a gust, or once the opening has been undone or
  // has run out. `State.rules` keeps each of these conditions true.
  claim if succeeds and result.open {
    (if safety.faults_block(state) { safety.is_clear_of_faults(state, name) })
      and (if safety.gusts_close(state) and safety.winds_suit_layout(state) {
        result.wind is not :gust
      })
      and (if history.permits_match_record(state) { history.record_shows_open(state, name, now) })
  }

  // Nor at or after the `until` that it's shown.
  claim if succeeds and result.open { result.permit is some(shown) and now < shown.until }

  // Nor is it ever told "open" in wind that nobody is measuring.
  claim if succeeds and result.open { not safety.is_gap(state.winds(), name, now) }
  claim if succeeds and result.open and safety.winds_suit_layout(state) {
    safety.is_measured(state.winds(), state.layout, name, now)
  }

  proof safety.winds_answer_for_layout(state.winds(), state.layout, now)
  station = error.found(state.layout.stations.get(name))
  round = state.current_round(name, now)
  Status {
    station: name,
    open: round.permit is not none,
    permit: round.permit.map(permit => PermitView {
      at: permit.at,
      by: permit.by,
      signers: permit.signers,
      until: round.end(),
    }),
    obstacles: if round.permit is none { state.obstacles(name, now) } else { [] },
    faulty_sections: state.layout.sections_behind(name)
      .keys()
      .filter(section => state.has_fault(section)),
    wind: state.winds().condition(name, now),
    anemometers: state.winds().conditions(name, now),
    checks_done: round.checks,
    checks_left: station.checklist.keys().filter(item => not round.checks.has(item)),
    signatures: round.signatures.map((by, at) => Signature {
      at,
      by,
      qualified: state.is_qualified(by, now),
    }),
  }
}

data Statuses is Json { stations: List<Status> }

fn list_stations(_: SignedIn<Text>, request: Request) -> Statuses {
  claim if succeeds {
    any saved_state.Database<State>.state(_) returned state {
      any Clock.now() returned clock {
        result.stations.size == state.layout.stations.size
          and every i, name in state.layout.stations.keys() {
            is_accurate(result.stations[i], state, name, state.time_at(clock))
          }
      }
    }
  }

  (state, now) = state_and_time()
  request.compute(() => Statuses {
    stations: state.layout.stations.keys().map(name => status_of(state, name, now)),
  })
}

fn show_station(_: SignedIn<Text>, station: Name) -> Status {
  claim if succeeds {
    any saved_state.Database<State>.state(_) returned state {
      any Clock.now() returned clock { is_accurate(result, state, station, state.time_at(clock)) }
    }
  }

  (state, now) = state_and_time()
  status_of(state, station, now)
}
