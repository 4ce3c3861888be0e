// What every change to the stored data has to keep true. `State.rules` in rules.stet applies these.
//
// The rules don't call `State.obstacles`, `State.current_round` or the routes' other helpers on
// State, so that one slip can't be in both. Don't merge them, however alike they look.
//
// They do share the wind's model with the routes: `is_ready` calls `Winds.condition`, and `is_gap`
// calls `Winds.relies_on`. So those two are held to something else, by proof alone.
// `history.record_shows_calm` holds calm to the recorded readings, and `winds_suit_layout` holds
// what a station relies on to the layout.
import server/saved_state { Tx }
import ./model/events { Entry }
import ./model/layout { Layout }
import ./model/names { Name }
import ./model/rounds { Round }
import ./model/wind { Wind }
import ./model/winds { Winds }
import ./state { State }

part safety/checked, safety/only_proved, safety/terms, safety/lemmas
