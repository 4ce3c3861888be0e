// The routes for wind readings, and for what counts as calm.
import error
import json { Json }
import server/http { Request, Response, SignedIn, Staff }
import server/verbs { Verbs }
import ./record { confirm }
import /src/access
import /src/model/events { PolicySet, WindLogged }
import /src/model/names { Name }
import /src/model/wind {
  Condition, Hundredths, Minutes, Policy, Reading, Speed, Wind, max_gap, worst,
}
import /src/model/winds { Winds }
import /src/safety
import /src/state { is_after_gust, is_hit_by_gust, State, state_and_time, write }

pub fn add_routes(edit router: http.Router<Text>) {
  router.read("GET /wind", show_wind)
  router.write("PUT /wind/policy", set_policy)

  // A gust has to count even if its sender hangs up.
  router.with(
    http.Options { slow: :finish },
    group => group.write("POST /wind/readings", log_reading),
  )
}

data SeriesView { condition: Condition, calm_since: Moment?, latest: Reading?, limit_mps: Speed? }
SeriesView is Json { writes_null = true }

fn view_of(series: Wind, now: Moment) -> SeriesView {
  condition = series.condition(now)
  SeriesView {
    condition,
    calm_since: if condition is :settling | :calm { series.calm_since } else { none },
    latest: series.latest,
    limit_mps: series.policy?.limit_mps,
  }
}

data WindView {
  condition: Condition,
  calm_since: Moment?,
  latest: Reading?,
  policy: Policy?,
  max_gap_seconds: Int,
  anemometers: Map<Name, SeriesView>,
}

WindView is Json { writes_null = true }

fn show_wind(_: SignedIn<Text>) -> WindView {
  (state, now) = state_and_time()
  anemometers =
    Map.of_pairs(state.winds().anemometers.map((name, series) => (copy name, view_of(series, now))))
  line = view_of(state.wind, now)  // With anemometers, this has no readings.
  WindView {
    condition: if anemometers.is_empty() {
      line.condition
    } else {
      worst(anemometers.map((_, view) => view.condition))
    },
    calm_since: line.calm_since,
    latest: line.latest,
    policy: state.wind.policy,
    max_gap_seconds: max_gap.seconds(),
    anemometers,
  }
}

data NewPolicy is Json { limit_mps: Speed, calm_minutes: Minutes }

fn set_policy(caller: Staff<Text>, request: Request, new: NewPolicy) -> Response {
  write(request, caller, (state, tx) => {
    access.check_administrator(tx)
    now = state.time_of(tx)
    policy = Policy { limit_mps: new.limit_mps, calm_minutes: new.calm_minutes }
    state.set_winds(state.winds().with_policy(policy, state.layout))
    stopped = state.stop_if_gusting(now)  // A lower limit can make the latest reading a gust.
    confirm(edit state, tx, :wind_policy_set(PolicySet { policy, stopped }))
  })
}

// A speed as it's sent, with any number of decimals. It's rounded up, so that it's over a limit
// just if it was before.
data Measured { rounded: Speed }

Measured is Shown {
  fn text(self) -> Text { @rounded.text() }
}

Measured is FromText {
  is_number = true
  misfit = "must be a number from 0 to 1000"

  fn read(text: Str) -> Measured? {
    hundredths = try Hundredths.from_float(try text.to_float(), :up)
    Measured { rounded: try Speed.of(hundredths) }
  }
}

// A reading has no time of its own, so that nobody can fill in a gap afterward.
data NewReading is Json { anemometer: Text?, speed_mps: Measured }

// Returns the anemometer that a reading names, or none if it's for the line's single series.
fn source_named(winds: Winds, given: Text?) -> Name? {
  if given is some(text) {
    if Name.of(text) is some(name) and winds.anemometers.has(name) { return name }
    fail error.not_found("there's no such anemometer")
  }

  error.check(
    winds.anemometers.is_empty(),
    "a reading has to name its anemometer",
    code: "anemometer_missing",
  )
  none
}

fn log_reading(caller: SignedIn<Text>, request: Request, new: NewReading) -> Response {
  speed_mps = new.speed_mps.rounded
  write(request, caller, (state, tx) => {
    access.check_crew(state, tx)
    anemometer = source_named(state.winds(), new.anemometer)
    stopped = add_reading(edit state, anemometer, Reading { at: state.time_of(tx), speed_mps })
    gust = state.winds().at(anemometer) is some(measured) and measured.is_gusting()
    if gust { tx.allow_when_full() }
    confirm(edit state, tx, :wind_logged(WindLogged { anemometer, speed_mps, gust, stopped }))
  })
}

// Returns the stations that the reading stops, and those that a gap had closed.
fn add_reading(edit state: State, source: Name?, reading: Reading) -> List<Name> {
  require state.winds().at(source) is not none
  claim identical(state.winds(), (old state).winds().with_reading(source, reading))
  claim every name: Name {
    if old state.rounds.row(name) is some(was) and reading.at < was.end() {
      if safety.is_ended_by_gap((old state).winds(), name, was, reading.at) {
        result.has(name) and state.rounds.row(name) is none
      } else {
        result.has(name) == is_hit_by_gust(state.winds(), name, was, reading.at)
          and is_after_gust(state.winds(), name, was, state.rounds.row(name), reading.at)
          and not safety.is_ended_by_gap(state.winds(), name, was, reading.at)
      }
    } else {
      not result.has(name) and state.rounds.row(name) is none
    }
  }

  state.forget_past_rounds(reading.at)
  closed_by_gap = state.forget_rounds_closed_by_gap(reading.at)
  state.set_winds(state.winds().with_reading(source, reading))
  (closed_by_gap + state.stop_if_gusting(reading.at)).sorted()
}
