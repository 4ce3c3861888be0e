// The route for reading the record, and the reply that shows what a write added to it.
import error
import json { Json }
import server/http { Request, Response, SignedIn }
import server/saved_state { Tx }
import server/verbs { Verbs }
import ./paging { PageSize }
import /src/model/events { Entry, Event }
import /src/state { database, State }

pub fn add_routes(edit router: http.Router<Text>) { router.read("GET /record", list_entries) }

data EntryView is Json { number: Int, at: Moment, by: Text, event: Event }

fn view_of(number: Int, entry: Entry) -> EntryView? {
  EntryView { number, at: entry.at, by: entry.by, event: entry.event }
}

// Records the event, and returns its entry as the reply. A client that repeats an idempotency key
// is sent it again, and nothing is done, unless the route ignores keys.
pub fn confirm(edit state: State, tx: Tx, event: Event) -> Response {
  at = state.time_of(tx)
  number = state.write_down(tx, event)
  http.json_of(201, EntryView { number, at, by: tx.user_id, event })
}

data Wanted is http.Query { kind: Text?, station: Text?, from: Text = "", limit: PageSize = 50 }

data Entries { entries: List<EntryView>, next: Text? }
Entries is Json { writes_null = true }

fn list_entries(_: SignedIn<Text>, request: Request, wanted: Wanted) -> Entries {
  error.check(
    wanted.kind is none or wanted.station is none,
    "give a kind or a station, but not both",
  )
  database.read(request, state => {
    page = if wanted.station is some(station) {
      state.record
        .all_with_key(it => it.station, station)
        .reversed()
        .page(wanted.from, wanted.limit, view_of)
    } else if wanted.kind is some(kind) {
      state.record
        .all_with_key(it => it.kind, kind)
        .reversed()
        .page(wanted.from, wanted.limit, view_of)
    } else {
      state.record.all().reversed().page(wanted.from, wanted.limit, view_of)
    }

    Entries { entries: page.items, next: page.next }
  })
}
