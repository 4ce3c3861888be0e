// A check, a signature, an opening and a repair each bring a station nearer to carrying passengers,
// so none is taken from a request that may have meant something else.
import json
import server/scenarios { BodyType }
import ./scenes {
  Crew, admin, both, do_checks, is_open, newest_entry, report, shuts_down, stopped_by, with_ready,
}

with scenarios

test "a check that failed isn't done, and a refusal to sign isn't a signature" {
  with_ready(:watched, both, crew => {
    shutdown = shuts_down(crew.oli, "valley").int_at("number")
    check = "/stations/valley/checks/brakes"
    expect crew.oli.post(check, `{"passed":false,"note":"door 2 sticks"}`).status() == 400
    expect crew.oli.post(check, `{"passed":false}`).status() == 400
    expect crew.oli.post("{check}?passed=false", "").status() == 400
    expect crew.oli.post(check, `{}`).status() == 201

    expect crew.sue.post("/stations/valley/signatures", `{"approve":false}`).status() == 400
    expect crew.sue.post("/stations/valley/signatures?approve=false", "").status() == 400
    expect crew.oli.get("/stations/valley").json_at("signatures") == `[]`
    expect newest_entry() == shutdown + 1
  })
}

test "a check or a signature refuses the same odd bodies as an opening" {
  with_ready(:watched, both, crew => {
    route = each("checks/brakes", "signatures", "open")
    for body in ["null", "[]", "false", " ", "passed=false", `{"passed":null}`, `{}{}`] {
      for body_type in [BodyType.json, BodyType.form, BodyType.text] {
        expect crew.sue.post("/stations/peak/{route}", body, body_type).status() == 400
      }
    }
  })
}

test "minutes in the query open nothing" {
  with_ready(:watched, both, crew => {
    (peak, newest) = (crew.oli.get("/stations/peak").body, newest_entry())
    expect crew.oli.post("/stations/peak/open?minutes=30", "").status() == 400
    expect not is_open("peak") and crew.oli.get("/stations/peak").body == peak
    expect newest_entry() == newest
  })
}

test "a query doesn't keep a fault from being reported, but does keep it from being cleared" {
  with_ready(:watched, both, crew => {
    reported = crew.oli.post("/sections/upper/faults?x=1", `{"description":"a broken strand"}`)
    expect reported.status() == 201 and stopped_by(reported) == `["peak"]`

    fault = reported.int_at("event.fault")
    repair = crew.sue.post("/sections/upper/faults/{fault}/clear?ok=false", `{"note":"spliced"}`)
    expect repair.status() == 400 and crew.oli.get("/faults").int_at("faults.0.fault") == fault
    expect newest_entry() == reported.int_at("number")
  })
}

type Approval = check | signature | opening | repair

// Gets the peak to where it needs just this next, and returns the path and a body that give it.
fn Approval.prepare(self, crew: Crew) -> (Text, Text) {
  if self is :check | :signature { expect shuts_down(crew.oli, "peak").status() == 201 }
  if self is :signature { do_checks(crew.oli, "peak") }
  match self {
    :check => ("/stations/peak/checks/brakes", `{}`)
    :signature => ("/stations/peak/signatures", `{}`)
    :opening => ("/stations/peak/open", `{}`)
    :repair => {
      fault = report(crew.oli, "upper").int_at("event.fault")
      ("/sections/upper/faults/{fault}/clear", `{"note":"spliced"}`)
    }
  }
}

// Something that a request says, beyond the approval itself.
type Aside =
  | parameter(Text, Text?)
  | field(Text, json.Sample)
  | json_body(json.Sample)
  | other_body(Text, BodyType)

// Returns the query, the body and its type, with the aside added to the usual body or in its place.
fn Aside.added_to(self, usual: Str) -> (Text, Text, BodyType) {
  match self {
    :parameter(name, none) => ("?x{name.percent_encode()}", usual, :json)
    :parameter(name, some(value)) =>
      ("?{name.percent_encode()}={value.percent_encode()}", usual, :json)
    :field(name, value) => {
      field = "{json.quote("x{name}")}:{json.encode(value.tree())}"
      ("", if usual == `{}` { "\{{field}\}" } else { "\{{field},{usual[1..]}" }, :json)
    }
    :json_body(value) => ("", json.encode(value.tree()), :json)
    :other_body(text, body_type) => ("", "x{text}", body_type)
  }
}

test "no approval is taken with anything else in its request" (approval: Approval, aside: Aside) {
  set_time_limit(2m)
  with_ready(:watched, both, crew => {
    (path, usual) = approval.prepare(crew)
    (query, body, body_type) = aside.added_to(usual)
    (stations, newest) = (admin().get("/stations").body, newest_entry())
    if query != "" or body != usual {
      expect crew.sue.post(path + query, body, body_type).status() == 400
      expect admin().get("/stations").body == stations and newest_entry() == newest
    }

    expect crew.sue.post(path, usual).status() == if approval is :opening { 200 } else { 201 }
    expect newest_entry() == newest + 1
  })
}
