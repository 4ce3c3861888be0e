const nine_oclock = Moment.from_seconds(1_803_891_600)
const usual = Policy { limit_mps: 15, calm_minutes: 20 }

// Each reading is a number of minutes past nine, and a speed.
fn wind_after(readings: [(Int, Speed)]) -> Wind {
  var wind = Wind { policy: usual }
  for (minute, speed_mps) in readings {
    wind.add(Reading { at: nine_oclock + 1m * minute, speed_mps })
  }

  wind
}

fn Wind.at(self, minute: Int) -> Condition { @condition(nine_oclock + 1m * minute) }

test "the readings themselves have to span the whole calm period" {
  expect wind_after([]).at(0) == :stale
  expect wind_after([(0, 3), (10, 3), (19, 3)]).at(25) == :settling
  expect wind_after([(0, 3), (10, 3), (20, 3)]).at(20) == :calm
}

test "a reading at the limit is calm, and one just over it restarts the count" {
  expect wind_after([(0, 3), (10, 15), (20, 3)]).at(20) == :calm
  expect wind_after([(0, 3), (10, 3), (20, 15.01)]).at(20) == :gust
  expect wind_after([(0, 3), (10, 15.01), (20, 3), (30, 3)]).at(30) == :settling
  expect wind_after([(0, 3), (10, 15.01), (20, 3), (30, 3), (40, 3)]).at(40) == :calm
}

test "a gust counts even if a calm reading has the same time" {
  expect wind_after([(0, 3), (10, 3), (20, 30), (20, 3)]).at(20) == :settling
}

test "a gap restarts the count, and so does setting the clock back" {
  expect wind_after([(0, 3), (11, 3), (21, 3)]).at(21) == :settling
  expect wind_after([(0, 3), (10, 3), (20, 3), (19, 3), (25, 3)]).at(25) == :settling

  calm = wind_after([(0, 3), (10, 3), (20, 3)])
  expect calm.at(30) == :calm and calm.at(19) == :stale
  expect calm.condition(nine_oclock + 30m + 1ms) == :stale
}

test "a new policy applies at once, and a higher limit doesn't excuse an earlier gust" {
  var wind = wind_after([(0, 3), (10, 12), (20, 3)])
  (policy, expected) = each(
    (Policy { ..usual, limit_mps: 16 }, Condition.calm),
    (Policy { ..usual, limit_mps: 10 }, Condition.settling),
    (Policy { ..usual, limit_mps: 2 }, Condition.gust),
    (Policy { ..usual, calm_minutes: 21 }, Condition.settling),
  )
  wind.set_policy(policy)
  expect wind.at(20) == expected

  var gusty = wind_after([(0, 3), (10, 16), (20, 3)])
  gusty.set_policy(Policy { ..usual, limit_mps: 20 })
  expect gusty.at(20) == :settling
}
