// Runs the built server on the largest layout, in which every station depends on every other
// station and on every section, first without anemometers and then with as many as it may have.
// Behavior, races and failures are tested in src/.
import exec
import json
import web
import ./running { admin_token, client_with, hire, start }

fn longest_names(kind: Str, count: Size) -> List<Text> {
  List.filled_by(count, i => "{kind}-{i}".pad_end(40, 'x'))
}

data Station { sections: List<Text>, stations: List<Text>, checklist: List<Text> }
data Anemometer { sections: List<Text> }

data Layout is json.Json {
  sections: List<Text>,
  stations: Map<Text, Station>,
  anemometers: Map<Text, Anemometer> = Map(),
}

data Event { stopped: List<Text> = [] }
data Entry is json.Json { event: Event }
data Status { faulty_sections: List<Text>, wind: Text, anemometers: Map<Text, Text> }
data Statuses is json.Json { stations: List<Status> }

fn put(path: Url, body: Str) {
  request = web.Request { method: "PUT", body: :bytes("application/json", body) }
  _ = client_with(admin_token).request(path, request)
}

fn main() {
  (stations, sections) = (longest_names("station", 100), longest_names("section", 200))
  station = Station { sections, stations, checklist: longest_names("item", 100) }
  layout = Layout { sections, stations: Map.of(stations, name => (copy name, copy station)) }
  masts = longest_names("mast", 50)
  watched = Layout {
    ..layout,
    anemometers: Map.of(masts, it => (copy it, Anemometer { sections })),
  }

  var server = start()
  put("/day", `{"starts_at_utc":"00:00"}`)
  put("/wind/policy", `{"limit_mps":15,"calm_minutes":1}`)
  oli = hire("oli", "operator")
  for layout_json in [json.encode(layout), json.encode(watched)] {
    put("/layout", layout_json)
    for name in stations {
      _ = oli.post("/stations/{name}/checks/{station.checklist[0]}", :empty)
    }

    // With a round under way at every station, a layout, a gust and a fault do the most work.
    put("/layout", layout_json)
  }

  put("/day", `{"starts_at_utc":"12:00"}`)
  for name in stations {
    // This would be refused if the new start had left the station its check.
    _ = oli.post("/stations/{name}/checks/{station.checklist[0]}", :empty)
  }

  for mast in masts {
    gust = json.object().put("anemometer", mast).put("speed_mps", 30).finish()
    _ = oli.post_json<Entry>("/wind/readings", gust)
  }

  report = json.object().put("description", "x".repeat(4000)).finish()
  if oli.post_json<Entry>("/sections/{sections[199]}/faults", report).event.stopped.size != 100 {
    panic("the fault didn't stop every station")
  }

  _ = exec.stop(server, :kill, 0s)
  server = start()
  listed = oli.get_json<Statuses>("/stations").stations
  if listed.count(status => status.faulty_sections == [sections[199]]) != 100 {
    panic("the fault is lost")
  }

  if not listed.all(status => status.wind == "gust" and status.anemometers.size == 50) {
    panic("the gusts are lost")
  }

  if exec.stop(server, :term, 10s) is not :exited(0) { panic("the server didn't stop cleanly") }
}
