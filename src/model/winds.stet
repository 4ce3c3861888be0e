// The wind at each of the line's anemometers, and what that comes to at a station.
import ./layout { Layout }
import ./names { Name }
import ./wind { Condition, Policy, Reading, Wind, worst }

// By station, the anemometers that watch its sections. One that depends on no section is left out.
pub type Watchers = Map<Name, Set<Name>>

// `line` has the policy as it was set, and the readings of a line with no anemometers. Each
// anemometer's policy has the limit that's in force there. `watchers` follows from the layout, but
// is too slow to work out at every reading.
pub data Winds { line: Wind, anemometers: Frozen<Map<Name, Wind>>, watchers: Frozen<Watchers> }

// A source of readings is an anemometer, or none for the single series. Returns none if the line
// has no such source.
pub fn Winds.at(self, source: Name?) -> Wind? {
  if source is some(name) { return @anemometers.get(name) }
  if @anemometers.is_empty() { @line } else { none }
}

// Whether the station relies on this one of the line's anemometers.
pub fn Winds.relies_on(self, station: Name, anemometer: Name) -> Bool {
  names = @watchers.get(station) else return true
  names.has(anemometer)
}

pub fn Winds.has_gap(self, station: Name, now: Moment) -> Bool {
  if @anemometers.is_empty() { return not @line.is_fresh(now) }
  @anemometers.any((name, wind) => not wind.is_fresh(now) and @relies_on(station, name))
}

pub fn Winds.has_gust(self, station: Name) -> Bool {
  if @anemometers.is_empty() { return @line.is_gusting() }
  @anemometers.any((name, wind) => wind.is_gusting() and @relies_on(station, name))
}

// Returns the condition of each anemometer that the station relies on.
pub fn Winds.conditions(self, station: Name, now: Moment) -> Map<Name, Condition> {
  var found = Map<Name, Condition>()
  for name, wind in @anemometers.value {
    if @relies_on(station, name) { found[name] = wind.condition(now) }
  }

  found
}

pub fn Winds.condition(self, station: Name, now: Moment) -> Condition {
  if @anemometers.is_empty() { return @line.condition(now) }
  worst(@conditions(station, now).values())
}

// Whether the station relies on the same sources in both.
pub fn Winds.has_same_sources(self, other: Winds, station: Name) -> Bool {
  @anemometers.is_empty() == other.anemometers.is_empty()
    and @is_kept_by(other, station)
    and other.is_kept_by(self, station)
}

fn Winds.is_kept_by(self, other: Winds, station: Name) -> Bool {
  @anemometers.all((name, _) => {
    not @relies_on(station, name)
      or (other.anemometers.has(name) and other.relies_on(station, name))
  })
}

pub fn Winds.with_reading(self, source: Name?, reading: Reading) -> Winds {
  require @at(source) is not none

  var winds = copy self
  if source is some(sender) {
    var anemometers = copy @anemometers.value
    for name, edit wind in anemometers {
      if name == sender { wind.add(reading) } else { wind.note_silence(reading.at) }
    }

    winds.anemometers = Frozen.of(anemometers)
  } else {
    winds.line.add(reading)
  }

  winds
}

pub fn Winds.with_policy(self, policy: Policy, layout: Layout) -> Winds {
  var winds = copy self
  winds.line.set_policy(policy)
  winds.anemometers = Frozen.of(winds.under_limits(@anemometers.keys(), layout))
  winds
}

// A source that's no longer in the layout loses its readings, so it has none if it's put back.
pub fn Winds.with_layout(self, layout: Layout) -> Winds {
  if layout.anemometers.is_empty() {
    return Winds { line: @line, anemometers: Frozen.of(Map()), watchers: Frozen.of(Map()) }
  }

  Winds {
    line: @line.without_readings(),
    anemometers: Frozen.of(@under_limits(layout.anemometers.keys(), layout)),
    watchers: Frozen.of(watchers_in(layout)),
  }
}

fn Winds.under_limits(self, names: [Name], layout: Layout) -> Map<Name, Wind> {
  Map.of(names, name => (copy name, @under_limit(name, layout)))
}

// Returns the anemometer's readings, if it has any, under the lower of its limit and the policy's.
fn Winds.under_limit(self, name: Name, layout: Layout) -> Wind {
  var wind = @anemometers.get(name) else Wind.new()
  var policy = @line.policy else return wind
  if layout.anemometers.get(name)?.limit_mps is some(own) and own < policy.limit_mps {
    policy.limit_mps = own
  }

  wind.set_policy(policy)
  wind
}

fn watchers_in(layout: Layout) -> Watchers {
  var found = Map<Name, Set<Name>>()
  for station in layout.stations.keys() {
    sections = layout.sections_behind(station)
    if not sections.is_empty() { found[station] = layout.anemometers_on(sections) }
  }

  found
}
