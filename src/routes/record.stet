// The route for reading the record.
import json { Json }
import server/http { Request, SignedIn }
import server/verbs { Verbs }
import /src/model/record { Entry, Event }
import /src/state { database }
import ./paging { PageSize }

pub fn add_routes(edit router: http.Router<Text>) { router.read("GET /record", list_entries) }

data EntryView is Json { number: Int, at: Moment, by: Text, event: Event }

fn view_of(number: Int, entry: Entry) -> EntryView? {
  EntryView { number, at: entry.at, by: entry.by, event: entry.event }
}

data Wanted is http.Query { kind: Text?, from: Text = "", limit: PageSize = 50 }

data Entries { entries: List<EntryView>, next: Text? }
Entries is Json { writes_null = true }

fn list_entries(_: SignedIn<Text>, request: Request, wanted: Wanted) -> Entries {
  database.read(request, state => {
    page = if wanted.kind is some(kind) {
      state.record
        .all_with_key(it => it.kind, kind)
        .reversed()
        .page(wanted.from, wanted.limit, view_of)
    } else {
      state.record.all().reversed().page(wanted.from, wanted.limit, view_of)
    }

    Entries { entries: page.items, next: page.next }
  })
}
