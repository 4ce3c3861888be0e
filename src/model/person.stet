// The people who work on the line. The administrator isn't one of them.
import json { Json }

pub type Role = operator | supervisor
pub Role is Json

pub data Person { role: Role, token_hash: Text?, qualified_until: Moment? = none }

pub fn Person.is_qualified(self, now: Moment) -> Bool {
  @role is :supervisor and @qualified_until is some(until) and now < until
}

test "a qualification ends at its time, and only a supervisor's counts" {
  until = Moment.from_seconds(1000)
  sue = Person { role: :supervisor, token_hash: none, qualified_until: until }
  expect sue.is_qualified(until - 1ms) and not sue.is_qualified(until)
  expect not Person { ..sue, role: :operator }.is_qualified(until - 1ms)
  expect not Person { ..sue, qualified_until: none }.is_qualified(until - 1ms)
}
