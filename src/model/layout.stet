// The stations and sections of the line, and what depends on what.
import json { Json }
import ./names { Name }

pub type StationNames = Set<Name> where it.size <= 100, "may have at most 100 stations"
pub type SectionNames = Set<Name> where it.size <= 200, "may have at most 200 sections"
pub type Checklist = Set<Name> where 1 <= it.size <= 100, "must have 1 to 100 items"

// `sections` and `stations` are what it depends on directly.
pub data Station { sections: SectionNames, stations: StationNames, checklist: Checklist }

pub type Stations = Map<Name, Station> where it.size <= 100, "may have at most 100 stations"

pub data Layout { sections: SectionNames, stations: Stations }
pub Layout is Json

pub fn Layout.empty() -> Layout { Layout { sections: Set(), stations: Map() } }

// Whether everything that a station depends on is in the layout. A misspelled dependency would
// otherwise never block anything.
pub fn Layout.is_complete(self) -> Bool {
  @stations.all((_, station) => {
    @sections.has_all(station.sections) and station.stations.all(other => @stations.has(other))
  })
}

spec fn Layout.links(self, from: Name, to: Name) -> Bool {
  @stations.get(from) is some(station) and station.stations.has(to)
}

spec fn Layout.rests_on(self, name: Name, section: Name) -> Bool {
  @stations.get(name) is some(station) and station.sections.has(section)
}

// A list of stations, each of which depends directly on the next.
spec fn Layout.is_chain(self, chain: [Name]) -> Bool {
  chain.size >= 1 and every i in 1..chain.size { @links(chain[i - 1], chain[i]) }
}

// A group of stations that no dependency leads out of.
spec fn Layout.encloses(self, group: Set<Name>) -> Bool {
  every from: Name, to: Name {
    if group.has(from) and @links(from, to) { group.has(to) }
  }
}

proof fn chain_stays_inside(layout: Layout, chain: [Name], group: Set<Name>, at: Int) {
  require layout.encloses(group) and layout.is_chain(chain)
  require 0 <= at < chain.size and group.has(chain[0])
  claim group.has(chain[at])

  if at > 0 { chain_stays_inside(layout, chain, group, at - 1) }
}

// Returns `start`, and each station that it depends on, directly or through others. Stations may
// depend on each other in a circle.
pub fn Layout.stations_behind(self, start: Name) -> Set<Name> {
  claim result.has(start) and @encloses(result)

  var found = Set<Name>(), waiting: List<Name> = [start]
  found.add(start)
  while waiting.pop() is some(name) {
    invariant found.has(start)
    invariant every from: Name, to: Name {
      if found.has(from) and @links(from, to) { found.has(to) or waiting.has(from) }
    }

    station = @stations.get(name) else continue
    for other in station.stations {
      invariant found.has(start)
      invariant every to in station.stations { found.has(to) or _rest.has(to) }
      invariant every from: Name, to: Name {
        if found.has(from) and @links(from, to) {
          found.has(to) or waiting.has(from) or from == name
        }
      }

      if not found.has(other) {
        found.add(other)
        waiting.push(other)
      }
    }
  }

  found
}

// Returns each section that the station depends on, directly or through other stations.
pub fn Layout.sections_behind(self, name: Name) -> Set<Name> {
  // However long a chain of stations is, a section at its end counts for the one at its start.
  claim every chain: List<Name>, section: Name {
    if @is_chain(chain) and chain[0] == name and @rests_on(chain[chain.size - 1], section) {
      result.has(section)
    }
  }

  behind = @stations_behind(name)
  prove every chain: List<Name> {
    if @is_chain(chain) and chain[0] == name { behind.has(chain[chain.size - 1]) }
  } by {
    if @is_chain(chain) and chain[0] == name {
      chain_stays_inside(self, chain, behind, chain.size - 1)
    }
  }

  var found = Set<Name>()
  for other in behind {
    invariant every done: Name, section: Name {
      if behind.has(done) and not _rest.has(done) and @rests_on(done, section) {
        found.has(section)
      }
    }

    if @stations.get(other) is some(station) { found.add_all(station.sections) }
  }

  found
}
