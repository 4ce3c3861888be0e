// Brings data from an earlier release up to date, as the server starts.
import server/rules
import server/store
import ./state { database }

// Earlier releases saved 00:00 whether or not anyone had chosen it, so only the record can tell.
pub fn find_day_start() {
  if database.state().is_day_set() { return }
  numbers = store.read_state(database.state(), state => {
    state.record.all_with_key(it => it.kind, "day_start_set").reversed().limit(1).keys()
  })

  [number] = numbers else return
  database.change(rules.no_caller(), (state, tx) => {
    // A proof can't see what an index on disk holds.
    if state.record.get(number)?.event is not some(:day_start_set(_)) {
      panic("the index is wrong")
    }

    tx.allow_when_full()
    state.day_start_entry = number
  })
}
