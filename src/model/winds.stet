// The wind at each of the line's anemometers, and what that comes to at a station.
import ./layout { Layout, strangers_depend_on_nothing }
import ./names { Name }
import ./wind { Condition, History, Policy, Reading, Wind, worst }

// By station, the anemometers that watch its sections. One that depends on no section is left out.
pub type Watchers = Map<Name, Set<Name>>

// `line` has the policy as it was set, and the readings of a line with no anemometers. Each
// anemometer's policy has the limit that's in force there. `watchers` follows from the layout, but
// is too slow to work out at every reading.
pub data Winds { line: Wind, anemometers: Frozen<Map<Name, Wind>>, watchers: Frozen<Watchers> }

// A source of readings is an anemometer, or none for the single series. Returns none if the line
// has no such source.
pub fn Winds.at(self, source: Name?) -> Wind? {
  if source is some(name) { return @anemometers.get(name) }
  if @anemometers.is_empty() { @line } else { none }
}

// Whether the station relies on this one of the line's anemometers.
pub fn Winds.relies_on(self, station: Name, anemometer: Name) -> Bool {
  names = @watchers.get(station) else return true
  names.has(anemometer)
}

pub fn Winds.has_gap(self, station: Name, now: Moment) -> Bool {
  if @anemometers.is_empty() { return not @line.is_fresh(now) }
  @anemometers.any((name, wind) => not wind.is_fresh(now) and @relies_on(station, name))
}

pub fn Winds.has_gust(self, station: Name) -> Bool {
  if @anemometers.is_empty() { return @line.is_gusting() }
  @anemometers.any((name, wind) => wind.is_gusting() and @relies_on(station, name))
}

// Returns the condition of each anemometer that the station relies on.
pub fn Winds.conditions(self, station: Name, now: Moment) -> Map<Name, Condition> {
  claim every name: Name {
    if @anemometers.get(name) is some(wind) and @relies_on(station, name) {
      result.get(name) == wind.condition(now)
    } else {
      not result.has(name)
    }
  }

  var found = Map<Name, Condition>()
  for name, wind in @anemometers.value {
    if @relies_on(station, name) { found[name] = wind.condition(now) }
  }

  found
}

pub fn Winds.condition(self, station: Name, now: Moment) -> Condition {
  claim if result is :gust { @has_gust(station) }

  // It's the worst condition of the sources that the station relies on.
  claim if @anemometers.is_empty() { result == @line.condition(now) }
  claim every name: Name {
    if @anemometers.get(name) is some(wind) and @relies_on(station, name) {
      Int(result) <= Int(wind.condition(now))
    }
  }

  claim @anemometers.is_empty() or result is :calm or any name: Name {
    @anemometers.get(name) is some(wind)
      and @relies_on(station, name)
      and result == wind.condition(now)
  }

  if @anemometers.is_empty() { return @line.condition(now) }
  worst(@conditions(station, now).values())
}

// Whether the station relies on the same sources in both.
pub fn Winds.has_same_sources(self, other: Winds, station: Name) -> Bool {
  @anemometers.is_empty() == other.anemometers.is_empty()
    and @is_kept_by(other, station)
    and other.is_kept_by(self, station)
}

fn Winds.is_kept_by(self, other: Winds, station: Name) -> Bool {
  @anemometers.all((name, _) => {
    not @relies_on(station, name)
      or (other.anemometers.has(name) and other.relies_on(station, name))
  })
}

pub fn Winds.with_reading(self, source: Name?, reading: Reading) -> Winds {
  require @at(source) is not none
  claim every layout: Layout {
    if @suit(layout) { result.suit(layout) }
  }

  claim result.line.policy == @line.policy
  claim result.at(source) is some(wind)
    and wind.latest == reading
    and wind.policy == @at(source)?.policy
  claim every station: Name {
    if result.has_gap(station, reading.at) { @has_gap(station, reading.at) }
  }

  // The reading joins its own source's series, and no other.
  claim every other: Name?, history: History {
    if @series(other).sums_up(history) {
      if other == source {
        result.series(other).sums_up(history.with_reading(reading))
      } else {
        result.series(other).sums_up(history)
      }
    }
  }

  var winds = copy self
  if source is some(sender) {
    winds.anemometers = Frozen.of(all_after_reading(@anemometers, sender, reading))
  } else {
    winds.line.add(reading)
  }

  winds
}

fn all_after_reading(
  anemometers: Map<Name, Wind>,
  sender: Name,
  reading: Reading,
) -> Map<Name, Wind> {
  claim result.size == anemometers.size
  claim every name: Name {
    if anemometers.get(name) is some(was) {
      result.get(name) == after_reading(was, name == sender, reading)
    } else {
      not result.has(name)
    }
  }

  var all = copy anemometers
  for name, edit wind in all { wind = after_reading(wind, name == sender, reading) }
  all
}

fn after_reading(take wind: Wind, is_own: Bool, reading: Reading) -> Wind {
  if is_own { wind.add(reading) } else { wind.note_silence(reading.at) }
  wind
}

pub fn Winds.with_policy(self, policy: Policy, layout: Layout) -> Winds {
  claim if @suit(layout) { result.suit(layout) }
  claim result.line.policy == policy and result.line.latest == @line.latest
  claim every station: Name, now: Moment { result.has_gap(station, now) == @has_gap(station, now) }
  claim every source: Name?, history: History {
    if @series(source).sums_up(history) { result.series(source).sums_up(history) }
  }

  var winds = copy self
  winds.line.set_policy(policy)
  limited = map_by_name(@anemometers.keys(), name => winds.after_new_limit(name, layout))
  winds.anemometers = Frozen.of(limited)
  winds
}

// A source that's no longer in the layout loses its readings, so it has none if it's put back.
// One that's given a section starts its count again.
pub fn Winds.with_layout(self, layout: Layout, earlier: Layout) -> Winds {
  claim if @suit(earlier) { result.suit(layout) }
  claim result.line.policy == @line.policy
  claim every station: Name, now: Moment {
    if result.has_same_sources(self, station) {
      result.has_gap(station, now) == @has_gap(station, now)
    }
  }

  claim every source: Name?, history: History {
    if layout.has_source(source) and @series(source).sums_up(history) {
      if layout.gives_section(source, earlier) {
        result.series(source).sums_up(history.with_new_section())
      } else {
        result.series(source).sums_up(history)
      }
    }
  }

  claim every source: Name? {
    layout.has_source(source) or result.series(source).sums_up(History.empty())
  }

  if layout.anemometers.is_empty() {
    return Winds { line: @line, anemometers: Frozen.of(Map()), watchers: Frozen.of(Map()) }
  }

  anemometers = map_by_name(layout.anemometers.keys(), name => {
    @after_new_limit_and_sections(name, layout, earlier)
  })

  Winds {
    line: @line.without_readings(),
    anemometers: Frozen.of(anemometers),
    watchers: Frozen.of(watchers_in(layout)),
  }
}

fn map_by_name(names: [Name], wind_of: fn(Name) -> Wind) -> Map<Name, Wind> {
  claim every name: Name {
    if names.has(name) { result.get(name) == wind_of(name) } else { not result.has(name) }
  }

  Map.of(names, name => (copy name, wind_of(name)))
}

// Returns the anemometer's readings, if it has any, under the lower of its limit and the policy's.
fn Winds.after_new_limit(self, name: Name, layout: Layout) -> Wind {
  var wind = @anemometers.get(name) else Wind.new()
  var policy = @line.policy else return wind
  if layout.anemometers.get(name)?.limit_mps is some(own) and own < policy.limit_mps {
    policy.limit_mps = own
  }

  wind.set_policy(policy)
  wind
}

// The same, but its count starts again if the layout gives it a section.
fn Winds.after_new_limit_and_sections(self, name: Name, layout: Layout, earlier: Layout) -> Wind {
  var wind = @after_new_limit(name, layout)
  if layout.has_new_section(name, earlier) { wind.restart_count() }
  wind
}

spec fn lists_rightly(names: Set<Name>?, layout: Layout, station: Name) -> Bool {
  every name: Name {
    if layout.anemometers.has(name) {
      layout.relies_on(station, name) == (if names is some(listed) { listed.has(name) })
    }
  }
}

// Returns none if the station depends on no section.
fn watchers_of(layout: Layout, station: Name) -> Set<Name>? {
  claim lists_rightly(result, layout, station)

  sections = layout.sections_behind(station)
  if sections.is_empty() { none } else { layout.anemometers_on(sections) }
}

fn watchers_in(layout: Layout) -> Watchers {
  claim every station: Name { lists_rightly(result.get(station), layout, station) }

  proof strangers_depend_on_nothing(layout)
  var found = Map<Name, Set<Name>>()
  stations = layout.stations.keys()
  for done, station in stations {
    invariant every other: Name {
      if stations[done..].has(other) {
        not found.has(other)
      } else {
        lists_rightly(found.get(other), layout, other)
      }
    }

    if watchers_of(layout, station) is some(names) { found[station] = names }
  }

  found
}

// Whether these are just the layout's anemometers, each with the limit and the stations that the
// layout gives it.
pub spec fn Winds.suit(self, layout: Layout) -> Bool {
  opaque
  @anemometers.is_empty() == layout.anemometers.is_empty()
    and (every name: Name { @anemometers.has(name) == layout.anemometers.has(name) })
    and (every name: Name {
      if @anemometers.get(name) is some(wind) {
        wind.policy == @line.policy.map(policy => layout.policy_at(name, policy))
      }
    })
    and every station: Name, name: Name {
      if @anemometers.has(name) { @relies_on(station, name) == layout.relies_on(station, name) }
    }
}

// A source that the line doesn't have has no readings.
pub spec fn Winds.series(self, source: Name?) -> Wind {
  name = source else return @line
  @anemometers.get(name) else Wind.new()
}
