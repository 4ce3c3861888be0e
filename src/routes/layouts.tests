import server/scenarios { kill, start }
import /src/scenes { admin, hire, line, with_server }

with scenarios

test "the administrator records the layout, and it outlasts a crash" {
  with_server(() => {
    oli = hire("oli", "operator")
    expect oli.put("/layout", line).status() == 403
    expect admin().put("/layout", line).status() == 201
    kill()
    start([])
    expect oli.get("/layout").json_at("stations.peak.stations") == `["middle"]`
  })
}

test "a layout that could hide a dependency or skip the checks is refused" {
  with_server(() => {
    (right, wrong) = each(
      (`"stations": ["middle"]`, `"stations": ["midle"]`),
      (`"sections": ["upper"]`, `"sections": ["uper"]`),
      (`"sections": ["upper"], `, ""),
      (`"checklist": ["brakes"]`, `"checklist": []`),
      (`"lake": {`, `"peak": {`),
    )

    expect line.contains(right)
    expect admin().put("/layout", line.replace(right, wrong)).status() == 400
    expect admin().get("/layout").json_at("stations") == `{}`
  })
}
