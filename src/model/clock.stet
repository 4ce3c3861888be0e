// The service's time, which stands still through a small correction of the machine's clock.

// Returns the time when the clock shows `clock`, if the record's latest entry is from `recorded`.
pub fn steady_time(clock: Moment, recorded: Moment) -> Moment {
  // A small step never takes the time back past the record, and the time stays close to the clock.
  claim if clock >= recorded - 1m { result >= recorded }
  claim clock <= result <= clock + 1m and (result == clock or result == recorded)

  if 0s < recorded - clock <= 1m { recorded } else { clock }
}
