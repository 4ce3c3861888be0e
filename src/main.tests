// Races, crashes and generated requests, against the whole server.
import tasks
import server/access_test { Customer }
import server/request_search
import server/scenarios { main_host, power_loss, start }
import ./scenes {
  Crew, Stop, admin, clear, do_checks, hire, hire_signer, is_open, log_wind, long_line, opens,
  report, set_wind_limit, shuts_down, signs, with_line, with_open, with_ready, with_server,
}

with scenarios

// The stops that the crew can make.
const crew_stops: List<Stop> = [:fault, :gust, :shutdown]

test "a station ends up closed if it's stopped just as it opens" {
  stop = each(crew_stops)
  with_ready(:long, ["peak"], crew => {
    replies = simulate(only: [], () => tasks.map_index(3, i => {
      if i == 1 { crew.stop_peak(stop) } else { opens(crew.sue, "peak") }
    }))

    expect replies[1].status() == 201 and not is_open("peak")
    was_opened = replies.any(reply => reply.status() == 200)
    expect admin().get("/record?kind=opened").int_at("entries.size")
      == if was_opened { 1 } else { 0 }
  })
}

test "one person who signs twice at once has still signed once" {
  with_line(:long, crew => {
    crew.log_calm()
    do_checks(crew.oli, "lake")
    statuses = simulate(only: [], () => tasks.map_index(2, _ => signs(crew.sue, "lake").status()))
    expect statuses.sorted() == [201, 409]
    expect opens(crew.oli, "lake").text_at("error") == "signatures_missing"
  })
}

test "whatever fails, an acknowledged stop holds, and only a gust's retry is recorded once" {
  set_time_limit(5m)
  stop = each(crew_stops)
  with_open(:long, ["peak"], usual => {
    crew = Crew { ..usual, oli: usual.oli.with_header("idempotency-key", "stop") }
    reply = simulate(() => crew.stop_peak(stop))
    if reply.end is :status(201) { expect not is_open("peak") }

    // The station and its record agree, even if the reply was lost.
    latest = admin().get("/record?station=peak").text_at("entries.0.event.kind")
    expect is_open("peak") == (latest == "opened")

    expect crew.stop_peak(stop).status() == 201
    power_loss()
    start([])
    expect not is_open("peak")
    stops = if latest == "opened" or stop is :gust { 1 } else { 2 }
    expect admin().get("/record").text_at("entries.{stops}.event.kind") == "opened"
  })
}

// The set-up passes through every state, so that the searches below can reach each route.
fn set_up_crew(name: Str) -> Customer {
  (oli, sue, sam) =
    (hire("{name}-oli", "operator"), hire_signer("{name}-sue"), hire_signer("{name}-sam"))
  _ = hire_signer("{name}-spare")
  _ = admin().post("/people/{name}-spare/token", "")
  _ = admin().delete("/people/{name}-spare/qualification")
  _ = admin().delete("/people/{name}-spare/token")
  _ = admin().put("/layout", long_line)
  _ = admin().put("/day", `{"starts_at_utc":"03:00"}`)
  _ = set_wind_limit(15)
  _ = clear(sue, report(oli, "spur"))
  _ = shuts_down(oli, "lake")
  Crew { line: :long, oli, sue, sam }.prepare(["lake"])
  _ = opens(oli, "lake")
  _ = report(oli, "upper")

  setup_routes = "POST PUT DELETE /people/* /layout /day /wind/policy"
  Customer {
    people: [admin(), sue, sam, oli],
    refused: [
      (sue, setup_routes),
      (oli, setup_routes),
      (oli, "POST /stations/:station/signatures /sections/:section/faults/:fault/clear"),
    ],
  }
}

test "each route refuses strangers, and the roles that may not use it" {
  set_time_limit(5m)
  access_test.run(with_server, set_up_crew, [:shared("/*")])
}

test "the health check needs no token" {
  with_server(() => expect scenarios.anonymous().get("/healthz").status() == 200)
}

test "no sequence of requests breaks a rule or panics" (seed: request_search.Seed) {
  set_time_limit(5m)
  request_search.run(with_server, seed, set_up_crew)
}

test "a fault, a gust or a shutdown is saved even when the disk is full" {
  stop = each(crew_stops)
  with_ready(:long, ["peak"], crew => {
    if each(true, false) { _ = opens(crew.oli, "peak") } else { _ = shuts_down(crew.oli, "peak") }

    // `set_disk_fault(:full)` would also fail writes to the space that the store holds in reserve.
    main_host().edit_disk(disk => disk.free_bytes = 0)
    expect log_wind(crew.oli, 3).status() == 507
    expect crew.stop_peak(stop).status() == 201 and not is_open("peak")
  })
}

test "a lower limit that makes the latest reading a gust is saved even when the disk is full" {
  with_open(:long, ["peak"], crew => {
    oli = crew.oli
    main_host().edit_disk(disk => disk.free_bytes = 0)
    expect log_wind(oli, 3).status() == 507
    expect set_wind_limit(2).status() == 201 and not is_open("peak")
  })
}

test "a signature that's on its way when its token is changed never stands" {
  method = each("POST", "DELETE")
  with_line(:long, crew => {
    crew.log_calm()
    do_checks(crew.oli, "lake")
    statuses = simulate(only: [], () => tasks.map_index(2, i => {
      if i == 0 {
        admin().call(method, "/people/sue/token", "").status()
      } else {
        signs(crew.sue, "lake").status()
      }
    }))

    expect statuses is [201, 201 | 401]
    expect crew.oli.get("/stations/lake").json_at("signatures") == `[]`
  })
}
