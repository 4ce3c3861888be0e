// The wind readings, and whether they show that it has been calm for long enough.
import json { Json }
import server/store

// Two readings may be this far apart, and the latest may be this old. Any longer is a gap.
pub const max_gap = 10m

pub type Hundredths = Decimal(2)
pub type Speed = Hundredths where 0 <= it <= 1000  // in metres per second
pub type Minutes = Int where 1 <= it <= 1440

pub data Policy { limit_mps: Speed, calm_minutes: Minutes }
pub data Reading { at: Moment, speed_mps: Speed }

pub type Condition = no_policy | gust | stale | settling | calm  // from worst to best
pub Condition is Json

pub fn worst(conditions: [Condition]) -> Condition {
  claim result is :calm or conditions.has(result)
  claim every condition in conditions { Int(result) <= Int(condition) }

  var found = Condition.calm
  for condition in conditions {
    if Int(condition) < Int(found) { found = condition }
  }

  found
}

// All that has to be known of one series of readings. The readings themselves are in the record.
pub type Wind {
  pub readonly policy: Policy? = none,
  pub readonly latest: Reading? = none,
  pub readonly calm_since: Moment? = none,  // when the unbroken run of calm readings began
}

pub Wind is store.Row

pub fn Wind.new() -> Wind {
  claim result.sums_up(History.empty())

  Wind {}
}

pub fn Wind.without_readings(self) -> Wind { Wind { policy: @policy } }

// Whether the latest reading is over the limit, however long ago it was taken.
pub fn Wind.is_gusting(self) -> Bool {
  @policy is some(policy) and @latest is some(latest) and latest.speed_mps > policy.limit_mps
}

// Whether a reading at this time would follow the latest without a gap. If the clock has been set
// back, nobody can tell how long it has been, so that's a gap too.
pub fn Wind.is_fresh(self, now: Moment) -> Bool {
  @latest is some(latest) and 0s <= now - latest.at <= max_gap
}

pub fn Wind.condition(self, now: Moment) -> Condition {
  // It's calm only if the readings that were taken show it.
  claim every history: History {
    if result is :calm and @sums_up(history) {
      @policy is some(policy) and shows_calm(history, policy, now)
    }
  }

  policy = @policy else return :no_policy
  if @is_gusting() { return :gust }
  if not @is_fresh(now) { return :stale }

  // The time since the latest reading doesn't count, since nothing shows that it was calm.
  if @calm_since is some(since)
      and @latest is some(latest)
      and latest.at - since >= 1m * policy.calm_minutes {
    :calm
  } else {
    :settling
  }
}

pub fn Wind.add(edit self, reading: Reading) {
  claim every history: History {
    if (old self).sums_up(history) { @sums_up(history.with_reading(reading)) }
  }

  claim @policy == old @policy and @latest == reading

  is_calm = @policy is some(policy) and reading.speed_mps <= policy.limit_mps
  if not is_calm {
    @calm_since = none
  } else if @calm_since is none or not @is_fresh(reading.at) {
    @calm_since = reading.at
  }

  @latest = reading
}

// Ends the count if there's a gap now, so that no step of the clock can bring it back.
pub fn Wind.note_silence(edit self, now: Moment) {
  claim every history: History {
    if (old self).sums_up(history) { @sums_up(history) }
  }

  claim @policy == old @policy and @latest == old @latest

  if not @is_fresh(now) { @calm_since = none }
}

// For an anemometer that's given a section, of which its readings so far say nothing. It keeps the
// latest, so this makes no gap and ends no gust.
pub fn Wind.restart_count(edit self) {
  claim every history: History {
    if (old self).sums_up(history) { @sums_up(history.with_new_section()) }
  }

  claim @policy == old @policy and @latest == old @latest

  @calm_since = none
}

// A lower limit restarts the count, since the readings so far were judged by the higher one.
pub fn Wind.set_policy(edit self, policy: Policy) {
  claim every history: History {
    if (old self).sums_up(history) { @sums_up(history) }
  }

  claim @policy == policy and @latest == old @latest

  if not (@policy is some(earlier) and earlier.limit_mps <= policy.limit_mps) { @calm_since = none }
  @policy = policy
}

// ## What the claims mean

// Every reading of one series, in the order that they were logged. Unlike a List in code, it can be
// of any length, as the record can. The first `outdated_count` of them are from before the
// anemometer was last given a section, so they say nothing of the wind there.
pub spec data History { readings: List<Reading>, outdated_count: Int }

pub spec fn History.empty() -> History { History { readings: [], outdated_count: 0 } }

pub spec fn History.with_reading(self, reading: Reading) -> History {
  History { readings: @readings + [reading], outdated_count: @outdated_count }
}

pub spec fn History.with_new_section(self) -> History {
  History { readings: @readings, outdated_count: @readings.size }
}

// No reading from `start` on is outdated or is over the limit, and none comes over ten
// minutes after the one before.
spec fn is_calm_from(history: History, start: Int, limit: Speed) -> Bool {
  readings = history.readings
  0 <= start < readings.size
    and start >= history.outdated_count
    and every i in start..readings.size { readings[i].speed_mps <= limit }
    and every i in start + 1..readings.size { 0s <= readings[i].at - readings[i - 1].at <= 10m }
}

pub spec fn shows_calm(history: History, policy: Policy, now: Moment) -> Bool {
  readings = history.readings
  readings.last() is some(latest)
    and 0s <= now - latest.at <= 10m
    and any start in 0..readings.size {
      is_calm_from(history, start, policy.limit_mps)
        and latest.at - readings[start].at >= 1m * policy.calm_minutes
    }
}

pub spec fn Wind.sums_up(self, history: History) -> Bool {
  readings = history.readings
  @latest == readings.last()
    and history.outdated_count <= readings.size
    and if @calm_since is some(since) {
      @policy is some(policy) and any start in 0..readings.size {
        is_calm_from(history, start, policy.limit_mps) and readings[start].at == since
      }
    }
}
