// A round is one station's progress toward opening. It lasts until its day ends or the station is
// shut down, and the next one starts from nothing.
import ./days { Day }

pub data Mark { at: Moment, by: Text }

pub data Round {
  day: Day,
  checks: Map<Text, Mark> = Map(),  // by checklist item
}
