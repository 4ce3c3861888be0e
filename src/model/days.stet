// Operating days. What's done to open a station counts only on the day that it's done.
import time { TimeOfDay }

pub data Day { start: Moment }

pub fn Day.end(self) -> Moment { @start + 24h }
pub fn Day.includes(self, now: Moment) -> Bool { @start <= now < @end() }

// Returns the day that `now` is in, if days start at this time in UTC.
pub fn day_of(now: Moment, starts_at: TimeOfDay) -> Day {
  start_today = now.round_down(24h) + Duration.from_ms(starts_at.ms_since_midnight())
  Day { start: if start_today <= now { start_today } else { start_today - 24h } }
}

// Whether the day has begun, and did so at this time in UTC.
pub fn Day.began_at(self, starts_at: TimeOfDay, now: Moment) -> Bool {
  @start <= now
    and @start - @start.round_down(24h) == Duration.from_ms(starts_at.ms_since_midnight())
}

test "a day runs from its start to the same time tomorrow" {
  three = TimeOfDay.of(3, 0, 0) else panic("that's a time")
  start = time.parse("2027-03-01T03:00:00Z") else panic("that's a time")
  for now in [start, start + 21h, start + 24h - 1ms] {
    expect day_of(now, three).start == start and Day { start }.includes(now)
  }

  for now in [start - 1ms, start + 24h] {
    expect day_of(now, three).includes(now) and not Day { start }.includes(now)
  }
}
