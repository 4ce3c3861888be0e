// Why `Winds` can answer for the layout. These are steps in the rules' proofs, and not rules.
part of safety

proof fn answers_for_station(winds: Winds, layout: Layout, station: Name, now: Moment) {
  require winds.suit(layout)
  claim is_sheltered(winds, layout, station) == not winds.has_gust(station)
  claim is_measured(winds, layout, station, now) == not winds.has_gap(station, now)

  prove layout.relies_on(station, none) == winds.anemometers.is_empty()
}

pub proof fn winds_answer_for_layout(winds: Winds, layout: Layout, now: Moment) {
  claim if winds.suit(layout) {
    every station: Name {
      is_sheltered(winds, layout, station) == not winds.has_gust(station)
        and is_measured(winds, layout, station, now) == not winds.has_gap(station, now)
    }
  } by {
    prove every station: Name {
      is_sheltered(winds, layout, station) == not winds.has_gust(station)
        and is_measured(winds, layout, station, now) == not winds.has_gap(station, now)
    } by {
      answers_for_station(winds, layout, station, now)
    }
  }
}

proof fn same_sources_at(earlier: Winds, was: Layout, winds: Winds, layout: Layout, station: Name) {
  require earlier.suit(was) and winds.suit(layout)
  claim winds.has_same_sources(earlier, station) == relies_alike(was, layout, station)

  prove layout.relies_on(station, none) == winds.anemometers.is_empty()
  prove was.relies_on(station, none) == earlier.anemometers.is_empty()
  prove every name, _ in winds.anemometers.value {
    layout.relies_on(station, name) == winds.relies_on(station, name)
  }

  prove every name, _ in earlier.anemometers.value {
    was.relies_on(station, name) == earlier.relies_on(station, name)
  }
}

pub proof fn sources_answer_for_layouts(earlier: Winds, was: Layout, winds: Winds, layout: Layout) {
  claim if earlier.suit(was) and winds.suit(layout) {
    every station: Name {
      winds.has_same_sources(earlier, station) == relies_alike(was, layout, station)
    }
  } by {
    prove every station: Name {
      winds.has_same_sources(earlier, station) == relies_alike(was, layout, station)
    } by {
      same_sources_at(earlier, was, winds, layout, station)
    }
  }
}
