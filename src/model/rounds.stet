// A round is one station's progress toward opening. It lasts until its day ends, its permit runs
// out or the station is shut down, and the next one starts from nothing.
import json { Json }
import ./days { Day }

pub data Mark { at: Moment, by: Text }

// The permission to carry passengers. `by` asked for it, on the signatures of `signers`.
pub data Permit { at: Moment, by: Text, signers: (Text, Text) }

pub data Round {
  day: Day,
  checks: Map<Text, Mark> = Map(),        // by checklist item
  signatures: Map<Text, Moment> = Map(),  // by signer
  permit: Permit? = none,
  // Marks an empty round, which is kept only so that the reading that ends the gap can list it.
  closed_by_gap: Bool = false,
  // When the minutes that it was opened for are up. It isn't in the permit, since a round that's
  // `closed_by_gap` has none, and still has to end on time.
  minutes_end: Moment? = none,
}

// This is a permit's `until`. No number of minutes takes it past the end of its day.
pub fn Round.end(self) -> Moment {
  if @minutes_end is some(end) and end < @day.end() { end } else { @day.end() }
}

// What can keep a station from opening.
pub type Obstacle = day_not_set | fault | checks_unfinished | wind_not_calm | signatures_missing
pub Obstacle is Json
