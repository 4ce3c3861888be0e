// The service can't tell a retry from a new stop, so it carries out each one that it's sent.
import server/scenarios { Reply, TestClient, kill, start }
import ./scenes {
  admin, both, clear, is_open, log_at, newest_entry, opens, report, shuts_down, stopped_by,
  with_ready,
}

with scenarios

test "a shutdown under a key that was used before closes the station again" {
  with_ready(:watched, both, crew => {
    keyed = crew.oli.with_header("idempotency-key", "stop-peak")
    expect opens(crew.oli, "peak").status() == 200
    first = shuts_down(keyed, "peak")
    crew.open_up("peak")

    again = shuts_down(keyed, "peak")
    expect again.status() == 201 and not is_open("peak")
    expect again.int_at("number") == first.int_at("number") + 5
    expect keyed.post("/stations/peak/shutdown", `{"reason":"ice"}`).status() == 201
  })
}

test "a fault under a key that was used before is another fault" {
  with_ready(:watched, both, crew => {
    keyed = crew.oli.with_header("idempotency-key", "f1")
    expect opens(crew.oli, "peak").status() == 200
    first = report(keyed, "upper")
    expect clear(crew.sue, first).status() == 201
    crew.open_up("peak")

    again = report(keyed, "upper")
    expect again.status() == 201 and not is_open("peak") and stopped_by(again) == `["peak"]`
    expect again.int_at("event.fault") > first.int_at("event.fault")
    expect stopped_by(report(keyed, "upper")) == `[]`
    expect admin().get("/faults").int_at("faults.size") == 2
  })
}

test "a reading that's sent twice under one key is recorded once" {
  with_ready(:watched, both, crew => {
    keyed = crew.oli.with_header("idempotency-key", "r1")
    first = log_at(keyed, "base")
    expect first.status() == 201 and log_at(keyed, "base").body == first.body
    expect newest_entry() == first.int_at("number")
  })
}

// There are few, so that they're often used again. The last isn't valid as a key.
table Key | text: Text {
  usual   | "stop"
  other   | "again"
  huge    | "k".repeat(5000)
}

type Place = valley | peak
type Section = lower | upper
type StopRequest = shutdown(Place) | fault(Section)

fn StopRequest.send(self, client: TestClient) -> Reply {
  match self {
    :shutdown(place) => shuts_down(client, place.name)
    :fault(section) => report(client, section.name)
  }
}

table StopRequest.is_about(self, place: Place) -> Bool {
  :shutdown(:valley) | :valley => true
  :shutdown(:peak)   | :peak   => true
  :fault(:lower)     | _       => true
  :fault(:upper)     | :peak   => true
  _                  | _       => false
}

type Move = stop(StopRequest, Key) | reading(Key) | restart
type Moves = List<Move> where it.size <= 8

test "every stop is carried out and recorded, whatever its key has been used for" (moves: Moves) {
  set_time_limit(2m)
  with_ready(:watched, both, crew => {
    for place in Place.all { expect opens(crew.oli, place.name).status() == 200 }

    // Going round twice repeats each stop, after its stations have reopened.
    for move in moves + moves {
      match move {
        :stop(stop, key) => {
          newest = newest_entry()
          reply = stop.send(crew.oli.with_header("idempotency-key", key.text))
          expect reply.status() == 201 and reply.int_at("number") == newest + 1
          for place in Place.all { expect is_open(place.name) == not stop.is_about(place) }

          if stop is :fault(_) { expect clear(crew.sue, reply).status() == 201 }
          for place in Place.all.filter(it => stop.is_about(it)) { crew.open_up(place.name) }
        }
        :reading(key) => _ = log_at(crew.oli.with_header("idempotency-key", key.text), "base")
        :restart => {
          kill()
          start([])
        }
      }
    }
  })
}
