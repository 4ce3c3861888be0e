import server/scenarios { anonymous, kill, start }
import /src/scenes { post_person, hire, with_server, with_token }

with scenarios

test "only the administrator adds people, and their tokens outlast a crash" {
  with_server(() => {
    sue = hire("sue", "supervisor")
    kill()
    start([])

    body = `{"name":"twin","role":"supervisor"}`
    expect sue.post("/people", body).status() == 403
    expect anonymous().post("/people", body).status() == 401
    expect with_token("eve", "a-token-that-was-never-issued").post("/people", body).status() == 401
  })
}

test "a name belongs to one person, however it's spelled" {
  with_server(() => {
    expect post_person("sue", "supervisor").status() == 201
    expect post_person("sue", "operator").status() == 409
    expect post_person("Sue", "supervisor").status() == 400
    expect post_person("administrator", "supervisor").status() == 409
  })
}
