// The stations, sections and anemometers of the line, and what depends on what.
import json { Json }
import ./names { Name }
import ./wind { Policy, Speed }

pub type StationNames = Set<Name> where it.size <= 100, "may have at most 100 stations"
pub type SectionNames = Set<Name> where it.size <= 200, "may have at most 200 sections"
pub type Checklist = Set<Name> where 1 <= it.size <= 100, "must have 1 to 100 items"

// `sections` and `stations` are what it depends on directly.
pub data Station { sections: SectionNames, stations: StationNames, checklist: Checklist }

pub type Stations = Map<Name, Station> where it.size <= 100, "may have at most 100 stations"

pub type Watched = Set<Name> where 1 <= it.size <= 200, "must have 1 to 200 sections"

pub data Anemometer { sections: Watched, limit_mps: Speed? = none }

pub type Anemometers = Map<Name, Anemometer> where it.size <= 50, "may have at most 50 anemometers"

pub data Layout { sections: SectionNames, stations: Stations, anemometers: Anemometers = Map() }
pub Layout is Json { omits_defaults = true }

pub fn Layout.empty() -> Layout { Layout { sections: Set(), stations: Map() } }

// Whether everything that a station depends on, or an anemometer watches, is in the layout. A
// misspelled dependency would otherwise never block anything.
pub fn Layout.is_complete(self) -> Bool {
  @stations.all((_, station) => {
    @sections.has_all(station.sections) and station.stations.all(other => @stations.has(other))
  }) and @anemometers.all((_, anemometer) => @sections.has_all(anemometer.sections))
}

// Whether the wind is measured on every section. With no anemometers, one series covers them all.
pub fn Layout.is_watched(self) -> Bool {
  @anemometers.is_empty()
    or @sections.all(section => @anemometers.any((_, it) => it.sections.has(section)))
}

spec fn Layout.links(self, from: Name, to: Name) -> Bool {
  @stations.get(from) is some(station) and station.stations.has(to)
}

spec fn Layout.rests_on(self, name: Name, section: Name) -> Bool {
  @stations.get(name) is some(station) and station.sections.has(section)
}

spec data Steps { count: Int }

// Whether this many links lead from one station to the other.
spec fn Layout.leads_in(self, from: Name, to: Name, count: Int) -> Bool {
  if count <= 0 { return from == to }
  any last: Name { @leads_in(from, last, count - 1) and @links(last, to) }
}

spec fn Layout.leads(self, from: Name, to: Name) -> Bool {
  any steps: Steps { steps.count >= 0 and @leads_in(from, to, steps.count) }
}

// What "depends on a section, directly or through others" means in the claims.
pub spec fn Layout.depends_on(self, name: Name, section: Name) -> Bool {
  any other: Name { @leads(name, other) and @rests_on(other, section) }
}

// A group of stations that no link leads out of.
spec fn Layout.encloses(self, group: Set<Name>) -> Bool {
  every from: Name, to: Name {
    if group.has(from) and @links(from, to) { group.has(to) }
  }
}

proof fn leads_by(layout: Layout, from: Name, to: Name, steps: Steps) {
  require steps.count >= 0 and layout.leads_in(from, to, steps.count)
  claim layout.leads(from, to)
}

proof fn leads_further(layout: Layout, start: Name, from: Name, to: Name) {
  require layout.leads(start, from) and layout.links(from, to)
  claim layout.leads(start, to)

  prove every steps: Steps {
    if steps.count >= 0 and layout.leads_in(start, from, steps.count) { layout.leads(start, to) }
  } by {
    leads_by(layout, start, to, Steps { count: steps.count + 1 })
  }
}

proof fn stays_inside(layout: Layout, start: Name, group: Set<Name>, count: Int) {
  require layout.encloses(group) and group.has(start)
  claim every name: Name {
    if layout.leads_in(start, name, count) { group.has(name) }
  }

  if count > 0 { stays_inside(layout, start, group, count - 1) }
}

proof fn leads_nowhere(layout: Layout, start: Name, count: Int) {
  require not layout.stations.has(start)
  claim every name: Name {
    if layout.leads_in(start, name, count) { name == start }
  }

  if count > 0 { leads_nowhere(layout, start, count - 1) }
}

pub proof fn strangers_depend_on_nothing(layout: Layout) {
  claim every name: Name, section: Name {
    if layout.depends_on(name, section) { layout.stations.has(name) }
  }

  prove every start: Name, name: Name, steps: Steps {
    if not layout.stations.has(start) and layout.leads_in(start, name, steps.count) {
      name == start
    }
  } by {
    leads_nowhere(layout, start, steps.count)
  }
}

// Returns `start`, and each station that it depends on, directly or through others. Stations may
// depend on each other in a circle.
fn Layout.stations_behind(self, start: Name) -> Set<Name> {
  claim every name: Name { result.has(name) == @leads(start, name) }

  var found = Set<Name>(), waiting: List<Name> = [start]
  found.add(start)
  proof leads_by(self, start, start, Steps { count: 0 })
  while waiting.pop() is some(name) {
    invariant found.has(start) and every next in waiting { found.has(next) }
    invariant every known in found { @leads(start, known) }
    invariant every from: Name, to: Name {
      if found.has(from) and @links(from, to) { found.has(to) or waiting.has(from) }
    }

    station = @stations.get(name) else continue
    for other in station.stations {
      invariant found.has(start) and found.has(name) and every next in waiting { found.has(next) }
      invariant every known in found { @leads(start, known) }
      invariant every to in station.stations { found.has(to) or _rest.has(to) }
      invariant every from: Name, to: Name {
        if found.has(from) and @links(from, to) {
          found.has(to) or waiting.has(from) or from == name
        }
      }

      if not found.has(other) {
        proof leads_further(self, start, name, other)
        found.add(other)
        waiting.push(other)
      }
    }
  }

  prove every steps: Steps, name: Name {
    if @leads_in(start, name, steps.count) { found.has(name) }
  } by {
    stays_inside(self, start, found, steps.count)
  }

  found
}

// Returns each section that the station depends on, directly or through other stations.
pub fn Layout.sections_behind(self, name: Name) -> Set<Name> {
  claim every section: Name { result.has(section) == @depends_on(name, section) }

  behind = @stations_behind(name)
  var found = Set<Name>()
  for other in behind {
    invariant every section in found { @depends_on(name, section) }
    invariant every done: Name, section: Name {
      if behind.has(done) and not _rest.has(done) and @rests_on(done, section) {
        found.has(section)
      }
    }

    if @stations.get(other) is some(station) { found.add_all(station.sections) }
  }

  found
}

// Returns the anemometers that watch any of these sections.
pub fn Layout.anemometers_on(self, sections: Set<Name>) -> Set<Name> {
  claim every name: Name {
    result.has(name) == any section in sections { @watches(name, section) }
  }

  var found = Set<Name>()
  for name, anemometer in @anemometers {
    if anemometer.sections.has_any(sections) { found.add(name) }
  }

  found
}

// Whether the anemometer watches a section that it didn't in the earlier layout.
pub fn Layout.has_new_section(self, name: Name, earlier: Layout) -> Bool {
  claim result == @gives_section(name, earlier)

  anemometer = @anemometers.get(name) else return false
  was = earlier.anemometers.get(name) else return true
  not was.sections.has_all(anemometer.sections)
}

spec fn Layout.watches(self, name: Name, section: Name) -> Bool {
  @anemometers.get(name) is some(anemometer) and anemometer.sections.has(section)
}

// A source of readings is an anemometer, or none for the single series of a line that has none.
pub spec fn Layout.has_source(self, source: Name?) -> Bool {
  if source is some(name) { @anemometers.has(name) } else { @anemometers.is_empty() }
}

// Whether this layout has the source watch a section that it didn't in the earlier one.
pub spec fn Layout.gives_section(self, source: Name?, earlier: Layout) -> Bool {
  source is some(name) and any section: Name {
    @watches(name, section) and not earlier.watches(name, section)
  }
}

// What "relies on" means in the claims.
pub spec fn Layout.relies_on(self, station: Name, source: Name?) -> Bool {
  opaque
  @has_source(source)
    and if source is some(name) {
      (any section: Name { @depends_on(station, section) and @watches(name, section) })
        or every section: Name { not @depends_on(station, section) }
    }
}

// The policy that's in force at a source, if this one is set for the line.
pub spec fn Layout.policy_at(self, source: Name?, policy: Policy) -> Policy {
  name = source else return policy
  own = @anemometers.get(name)?.limit_mps else return policy
  if policy.limit_mps <= own { policy } else { Policy { ..policy, limit_mps: own } }
}

// Without this, "every source that it relies on is calm" could be true of no source at all.
pub spec fn Layout.measures_every_station(self) -> Bool {
  opaque
  every station: Name {
    any source: Name? { @relies_on(station, source) }
  }
}

pub proof fn watching_every_section_is_enough(layout: Layout) {
  require layout.is_complete() and layout.is_watched()
  claim layout.measures_every_station()

  prove every station: Name {
    any source: Name? { layout.relies_on(station, source) }
  } by {
    has_a_source(layout, station)
  }
}

proof fn has_a_source(layout: Layout, station: Name) {
  require layout.is_complete() and layout.is_watched()
  claim any source: Name? { layout.relies_on(station, source) }

  if layout.anemometers.is_empty() {
    prove layout.relies_on(station, none)
  } else {
    prove every section: Name {
      if layout.depends_on(station, section) { layout.sections.has(section) }
    }

    prove any name, _ in layout.anemometers { layout.relies_on(station, name) }
  }
}
