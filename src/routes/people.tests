import codec
import sha256
import server/scenarios { Reply, anonymous, kill, start, wait }
import /src/scenes {
  admin, both, hire, is_open, newest_entry, opens, post_person, qualify_until, signs, with_open,
  with_ready, with_server, with_token,
}

with scenarios

test "only the administrator adds people, and their tokens outlast a crash" {
  with_server(() => {
    sue = hire("sue", "supervisor")
    kill()
    start([])

    body = `{"name":"twin","role":"supervisor"}`
    expect sue.post("/people", body).status() == 403
    expect anonymous().post("/people", body).status() == 401
    expect with_token("eve", "a-token-that-was-never-issued").post("/people", body).status() == 401
  })
}

test "a name belongs to one person, however it's spelled" {
  with_server(() => {
    expect post_person("sue", "supervisor").status() == 201
    expect post_person("sue", "operator").status() == 409
    expect post_person("Sue", "supervisor").status() == 400
    expect post_person("administrator", "supervisor").status() == 409
  })
}

test "a replaced or revoked token stops working" {
  with_server(() => {
    first = hire("sue", "supervisor")
    second = with_token("sue", admin().post("/people/sue/token", "").text_at("token"))
    expect first.get("/people").status() == 401 and second.get("/people").status() == 200

    _ = qualify_until("sue", "2030-01-01T00:00:00Z")
    expect admin().delete("/people/sue/token").status() == 201
    expect second.get("/people").status() == 401
    expect admin().get("/people").json_at("people.0")
      == `{"name":"sue","role":"supervisor","has_token":false,"qualified":false,"qualified_until":null}`
  })
}

test "a supervisor is qualified until that expires or is withdrawn" {
  with_server(() => {
    sue = hire("sue", "supervisor")
    expect sue.get("/people").json_at("people.0.qualified") == "false"
    expect qualify_until("sue", "2027-03-01T09:05:00Z").status() == 201
    expect sue.get("/people").json_at("people.0.qualified") == "true"
    wait(5m)
    expect sue.get("/people").json_at("people.0.qualified") == "false"

    _ = qualify_until("sue", "2030-01-01T00:00:00Z")
    expect admin().delete("/people/sue/qualification").status() == 201
    expect sue.get("/people").json_at("people.0.qualified") == "false"
  })
}

test "nobody qualifies themselves, and only supervisors can be qualified" {
  with_server(() => {
    sue = hire("sue", "supervisor")
    _ = hire("oli", "operator")
    expect sue.put("/people/sue/qualification", `{"until":"2030-01-01T00:00:00Z"}`).status() == 403
    expect qualify_until("oli", "2030-01-01T00:00:00Z").text_at("error") == "not_a_supervisor"
    expect qualify_until("administrator", "2030-01-01T00:00:00Z").status() == 404
  })
}

test "a token is shown once, and no later reply has it or its hash" {
  with_open(:long, ["lake"], crew => {
    oli = crew.oli
    issued = if each(true, false) {
      post_person("kim", "supervisor")
    } else {
      admin().post("/people/sue/token", "")
    }

    token = issued.text_at("token")
    holder = with_token("holder", token)
    var replies: List<Reply> = [post_person("kim", "operator"), post_person("sue", "operator")]
    for client in [admin(), oli, holder, with_token("eve", "{token}x"), anonymous()] {
      for path in [
        "/people", "/record", "/stations", "/stations/lake", "/faults", "/wind", "/layout", "/day",
      ] {
        replies.push(client.get(path))
      }

      replies.push(signs(client, "peak"))
    }

    hash = codec.hex(sha256.sha256(token))
    for reply in replies {
      expect not reply.contains(token) and not reply.contains(hash)
    }
  })
}

test "a qualification that has ended closes nothing, and suspends a signature until it's renewed" {
  with_ready(:watched, both, crew => {
    expect opens(crew.oli, "valley").status() == 200
    expect qualify_until("sue", "2020-01-01T00:00:00Z").status() == 201 and is_open("valley")
    peak = crew.oli.get("/stations/peak")
    expect peak.text_at("signatures.0.by") == "sue"
    expect peak.json_at("signatures.0.qualified") == "false"
    refused = opens(crew.oli, "peak")
    expect refused.status() == 409 and refused.text_at("error") == "signatures_missing"

    expect qualify_until("sue", "2040-01-01T00:00:00Z").status() == 201
    expect opens(crew.oli, "peak").status() == 200
  })
}

test "adding a person again under the same key shows no token, and leaves the first one working" {
  with_ready(:watched, both, _ => {
    (keyed, kim) =
      (admin().with_header("idempotency-key", "k1"), `{"name":"kim","role":"operator"}`)
    first = keyed.post("/people", kim)
    expect first.status() == 201
    token = first.text_at("token")

    again = keyed.post("/people", kim)
    expect again.status() == 409 and again.text_at("error") == "already_done"
    expect not again.contains(token) and not again.body.contains(`"token":`)
    expect newest_entry() == first.int_at("number")
    expect with_token("kim", token).get("/people").status() == 200
  })
}

test "a signature is void once the token that gave it is changed" {
  with_ready(:long, ["lake"], crew => {
    expect admin().call(each("POST", "DELETE"), "/people/sue/token", "").status() == 201
    lake = crew.oli.get("/stations/lake")
    expect lake.int_at("signatures.size") == 1 and lake.text_at("signatures.0.by") == "sam"
  })
}
