import server/scenarios
import /src/scenes { admin, clear, hire, hire_signer, line, report, with_server }

with scenarios

test "each fault stays open until a qualified supervisor clears it" {
  with_server(() => {
    _ = admin().put("/layout", line)
    (oli, sue, sam) = (hire("oli", "operator"), hire_signer("sue"), hire("sam", "supervisor"))
    (first, second) = (report(oli, "lower"), report(sam, "lower"))
    expect oli.get("/faults").int_at("faults.size") == 2

    for other in [oli, sam, admin()] { expect clear(other, first).status() == 403 }
    expect clear(sue, first).status() == 201
    expect clear(sue, first).status() == 404

    left = oli.get("/faults")
    expect left.int_at("faults.size") == 1 and left.text_at("faults.0.by") == "sam"
    expect left.int_at("faults.0.fault") == second.int_at("event.fault")
  })
}

test "a fault needs a known section, which then can't be dropped from the layout" {
  with_server(() => {
    _ = admin().put("/layout", line)
    oli = hire("oli", "operator")
    expect report(oli, "lowr").status() == 404
    expect report(oli, "spur").status() == 201
    expect admin().put("/layout", line.replace("spur", "branch")).text_at("error") == "open_fault"
  })
}
