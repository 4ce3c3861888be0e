// The rules that are checked as each change is saved, as well as proved. They're in the order that
// `State.rules` applies them.
part of safety

pub fn has_same_setup(before: State, after: State) -> Bool {
  after.people.all_changes(before.people, (_, _, _) => false)
    and after.layout == before.layout
    and has_same_limits(before.winds(), after.winds())
    and after.day_start == before.day_start
}

pub fn only_signers_clear_faults(before: State, after: State, tx: Tx, now: Moment) -> Bool {
  may_sign(before, tx.user_id, now)
    or after.faults.all_changes(before.faults, (_, old_fault, _) => old_fault is none)
}

// A fault bears the name of whoever reports it and the time, and stays so until it's cleared.
pub fn faults_are_genuine(before: State, after: State, tx: Tx, now: Moment) -> Bool {
  after.faults.all_changes(before.faults, (_, old_fault, new_fault) => {
    fault = new_fault else return true
    old_fault is none and fault.by == tx.user_id and fault.at == now
  })
}

// Each check and signature was already in that day's round, or the caller is giving it now. So none
// is forged, backdated, carried over to another day, or brought back once it has lapsed.
pub fn marks_are_genuine(before: State, after: State, tx: Tx, now: Moment) -> Bool {
  after.rounds.all_changes(before.rounds, (station, old_round, new_round) => {
    round = new_round else return true
    was = done_before(before.winds(), station, old_round, round, now)
    round.checks.all((item, mark) => {
      was.checks.get(item) == mark or is_given_now(round, mark.by, mark.at, tx, now)
    })
      and round.signatures.all((signer, at) => {
        was.signatures.get(signer) == at or is_given_now(round, signer, at, tx, now)
      })
  })
}

// A round keeps its day, and a new one is for the day that's under way. A day that began at any
// other time than the administrator's would run on into the next morning.
pub fn days_start_on_time(before: State, after: State, now: Moment) -> Bool {
  after.rounds.all_changes(before.rounds, (station, old_round, new_round) => {
    round = new_round else return true
    (old_round is some(was) and continues(before.winds(), station, was, round, now))
      or (round.closed_by_gap and old_round?.day == round.day)
      or (is_today(round, now) and is_morning(before, round.day.start))
  })
}

// A signature was already there, or a qualified supervisor gives it to a station that's ready.
pub fn signatures_are_earned(before: State, after: State, now: Moment) -> Bool {
  after.rounds.all_changes(before.rounds, (station, old_round, new_round) => {
    round = new_round else return true
    was = done_before(before.winds(), station, old_round, round, now)
    round.signatures.all((signer, at) => {
      was.signatures.get(signer) == at
        or (may_sign(before, signer, now) and is_ready(before, station, was, now))
    })
  })
}

// A permit was already there, for the same day, or the caller is given it now, on two signatures.
pub fn permits_are_earned(before: State, after: State, tx: Tx, now: Moment) -> Bool {
  after.rounds.all_changes(before.rounds, (station, old_round, new_round) => {
    round = new_round else return true
    permit = round.permit else return true
    was = done_before(before.winds(), station, old_round, round, now)
    was.permit == permit
      or (is_given_now(round, permit.by, permit.at, tx, now)
        and is_ready(before, station, was, now)
        and is_signed_by(before, was, permit.signers, now))
  })
}

// A round gets its minutes only as it opens, and keeps them, even once a gap has closed it. So no
// permit is lengthened or cut short, and none inherits the minutes of the one before.
pub fn minutes_are_fixed(before: State, after: State, now: Moment) -> Bool {
  after.rounds.all_changes(before.rounds, (station, old_round, new_round) => {
    round = new_round else return true
    if round.closed_by_gap { return round.minutes_end == old_round?.minutes_end }
    was = done_before(before.winds(), station, old_round, round, now)
    round.minutes_end == was.minutes_end
      or (was.permit is none and round.permit is not none and not has_run_out(round, now))
  })
}

// A station that closes starts again from nothing, whatever closed it. So by `gusts_close`, a gust
// voids an open station's checks.
pub fn closing_ends_round(before: State, after: State, now: Moment) -> Bool {
  after.rounds.all_changes(before.rounds, (station, old_round, new_round) => {
    round = new_round else return true
    done_before(before.winds(), station, old_round, round, now).permit is none
      or round.permit is not none
  })
}

// A reading from anywhere leaves no permit that a gap has ended, so that none can count again.
pub fn gaps_end_permits(before: State, after: State, now: Moment) -> Bool {
  not has_new_reading(before.winds(), after.winds()) or after.rounds.all().keys().all(station => {
    not is_gap(before.winds(), station, now) or after.rounds.get(station)?.permit is none
  })
}

// Once a person's token is replaced or revoked, no station has their signature.
pub fn new_tokens_void_signatures(before: State, after: State) -> Bool {
  after.people.all_changes(before.people, (name, old_person, new_person) => {
    was = old_person else return true
    was.token_hash == new_person?.token_hash
      or after.rounds.all().values().all(round => not round.signatures.has(name))
  })
}

// Only the crew works on the line. Who else may do what is in the rules for the setup, for
// signatures and for clearing faults.
pub fn only_crew_works(before: State, entry: Entry?, tx: Tx) -> Bool {
  Entry { event, .. } = entry else return true
  is_work =
    event is :wind_logged(_) | :fault_reported(_) | :check_done(_) | :opened(_) | :shut_down(_)
  not is_work or before.people.has(tx.user_id)
}
