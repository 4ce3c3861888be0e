// Runs the built server through a day's worth of readings from an anemometer that reports twice a
// second, each under its own idempotency key. Its sender must still be able to stop the line.
import exec
import json
import tasks
import web
import ./running { admin_token, client_with, hire, start }

const readings_in_a_day = 2 * 60 * 60 * 24
const senders = 100

const layout = `{"sections":["lower"],"stations":{"valley":{"sections":["lower"],"stations":[],"checklist":["brakes"]}}}`

// This fails unless the write is accepted.
fn write(client: web.Client, method: Str, path: Url, body: Str, key: Str) {
  headers: List<(Str, Str)> = [("idempotency-key", key)]
  _ = client.request(path, web.Request { method, headers, body: :bytes("application/json", body) })
}

data Wind is json.Json { condition: Text }

fn main() {
  var server = start()
  admin = client_with(admin_token)
  write(admin, "PUT", "/layout", layout, "layout")
  write(admin, "PUT", "/wind/policy", `{"limit_mps":15,"calm_minutes":1}`, "policy")
  oli = hire("oli", "operator")

  _ = tasks.map_index(senders, sender => {
    for i in 0..readings_in_a_day / senders {
      write(oli, "POST", "/wind/readings", `{"speed_mps":3}`, "reading-{sender}-{i}")
    }
  })

  write(oli, "POST", "/wind/readings", `{"speed_mps":30}`, "gust")
  if oli.get_json<Wind>("/wind").condition != "gust" { panic("the gust didn't count") }
  write(oli, "POST", "/sections/lower/faults", `{"description":"a broken strand"}`, "fault")
  write(oli, "POST", "/stations/valley/shutdown", `{"reason":"a door jammed"}`, "shutdown")

  if exec.stop(server, :term, 10s) is not :exited(0) { panic("the server didn't stop cleanly") }
}
