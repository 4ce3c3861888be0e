// Runs the built server on the largest layout, in which every station depends on every other
// station and on every section. Behavior, races and failures are tested in src/.
import exec
import json
import web
import ./running { admin_token, client_with, hire, start }

fn longest_names(kind: Str, count: Size) -> List<Text> {
  List.filled_by(count, i => "{kind}-{i}".pad_end(40, 'x'))
}

data Station { sections: List<Text>, stations: List<Text>, checklist: List<Text> }
data Layout is json.Json { sections: List<Text>, stations: Map<Text, Station> }

data Event { stopped: List<Text> = [] }
data Entry is json.Json { event: Event }
data Status { faulty_sections: List<Text> }
data Statuses is json.Json { stations: List<Status> }

fn main() {
  (stations, sections) = (longest_names("station", 100), longest_names("section", 200))
  station = Station { sections, stations, checklist: longest_names("item", 100) }
  layout = Layout { sections, stations: Map.of(stations, name => (copy name, copy station)) }
  layout_json = json.encode(layout)
  put_layout = web.Request { method: "PUT", body: :bytes("application/json", layout_json) }

  var server = start()
  admin = client_with(admin_token)
  _ = admin.request("/layout", put_layout)
  day = `{"starts_at_utc":"00:00"}`
  _ = admin.request("/day", web.Request { method: "PUT", body: :bytes("application/json", day) })
  oli = hire("oli", "operator")
  for name in stations {
    _ = oli.post("/stations/{name}/checks/{station.checklist[0]}", :empty)
  }

  // With a round under way at every station, these two requests do the most work of any.
  _ = admin.request("/layout", put_layout)
  report = json.object().put("description", "x".repeat(4000)).finish()
  if oli.post_json<Entry>("/sections/{sections[199]}/faults", report).event.stopped.size != 100 {
    panic("the fault didn't stop every station")
  }

  _ = exec.stop(server, :kill, 0s)
  server = start()
  listed = oli.get_json<Statuses>("/stations").stations
  if listed.count(status => status.faulty_sections == [sections[199]]) != 100 {
    panic("the fault is lost")
  }

  if exec.stop(server, :term, 10s) is not :exited(0) { panic("the server didn't stop cleanly") }
}
