// Helpers for the scripts that run the built server.
import exec
import json
import settings
import web

pub const admin_token = "a-token-for-the-administrator-in-this-script"

pub fn start() -> exec.Child {
  program = settings.program("PROGRAM") else panic("PROGRAM isn't set")
  options = exec.Start {
    output: :pipe,
    error: :inherit,
    env: [exec.Variable { name: "ADMIN_TOKEN", value: admin_token }],
    overrides: exec.any_environment(),
  }

  :started(server) = exec.start(program, options) else panic("the server didn't start")
  if Exec.stream(server, :output)?.next() is none { panic("the server didn't start") }
  server
}

pub fn client_with(token: Str) -> web.Client {
  url = settings.url("URL") else panic("URL isn't set")
  web.Client { site: web.site(url), auth: web.bearer_from_secret(copy token, url) }
}

data Hired is json.Json { token: Text }

pub fn hire(name: Str, role: Str) -> web.Client {
  person = json.object().put("name", name).put("role", role).finish()
  client_with(client_with(admin_token).post_json<Hired>("/people", person).token)
}
