// Station i stands on section i, and depends on station j wherever `links` has (i, j).
fn layout_of(size: Int, links: [(Int, Int)]) -> Layout {
  var layout = Layout.empty()
  for i in 0..size {
    layout.sections.add("section-{i}")
    layout.stations["station-{i}"] = Station {
      sections: Set<Name>.of(["section-{i}"]),
      stations: Set<Name>.of(
        links.filter(link => link.0 == i).map<Name>(link => "station-{link.1}")
      ),
      checklist: Set<Name>.of(["brakes"]),
    }
  }

  layout
}

type Index = Int where 0 <= it < 6

test "a station depends on just the sections that its links lead to" (links: List<(Index, Index)>) {
  var reached = Set.of([0])
  for _ in 0..6 {
    for (from, to) in links {
      if reached.has(from) { reached.add(to) }
    }
  }

  behind =
    layout_of(6, links.map<(Int, Int)>(link => (link.0, link.1))).sections_behind("station-0")
  for i in 0..6 { expect behind.has("section-{i}") == reached.has(i) }
}

test "stations in a circle all depend on each other's sections" {
  expect layout_of(4, [(0, 1), (1, 2), (2, 0)]).sections_behind("station-1").size == 3
}

test "a layout is incomplete if a station depends on something that isn't in it" {
  expect layout_of(2, [(0, 1)]).is_complete()
  expect not layout_of(2, [(0, 2)]).is_complete()
  expect not Layout { ..layout_of(2, []), sections: Set() }.is_complete()
}
