import server/scenarios { anonymous, power_loss, start }
import /src/scenes { admin, hire, report, with_open, with_server }

with scenarios

test "the record says who did what, newest first, and outlasts a power cut" {
  with_server(() => {
    oli = hire("oli", "operator")
    _ = hire("sue", "supervisor")
    power_loss()
    start([])

    newest = oli.get("/record?limit=1")
    expect newest.int_at("entries.0.number") == 2
    expect newest.text_at("entries.0.by") == "administrator"
    expect newest.json_at("entries.0.event")
      == `{"kind":"person_added","person":"sue","role":"supervisor"}`

    rest = oli.get("/record?from={newest.text_at("next")}")
    expect rest.int_at("entries.size") == 1 and rest.text_at("entries.0.event.person") == "oli"
    expect anonymous().get("/record").status() == 401
  })
}

test "the record can be read by kind" {
  with_server(() => {
    _ = hire("oli", "operator")
    expect admin().get("/record?kind=person_added").int_at("entries.size") == 1
    expect admin().get("/record?kind=opened").int_at("entries.size") == 0
  })
}

test "a station's record shows how it came to open, and what closed it" {
  with_open(:long, ["peak", "lake"], crew => {
    oli = crew.oli
    _ = report(oli, "lower")

    peak = oli.get("/record?station=peak")
    story = List.filled_by(
      peak.int_at("entries.size"),
      i => "{peak.text_at("entries.{i}.by")} {peak.text_at("entries.{i}.event.kind")}",
    )
    expect story
      == ["oli fault_reported", "oli opened", "sam signed", "sue signed", "oli check_done"]
    expect oli.get("/record?station=lake").text_at("entries.0.event.kind") == "opened"
    expect oli.get("/record?station=lake&kind=signed").status() == 400
  })
}
