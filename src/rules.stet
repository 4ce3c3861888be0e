// The rules that every change to the stored data has to follow. safety.stet, audit.stet and
// history.stet define them. A comment such as "NOTES: Calm" names the rule in NOTES.md that the
// lines below it serve. "The status" is about reads, so it's claimed in routes/ instead.
part of state

// The rules that are only proved say that a fact stays true. This says that it's true at first.
pub proof fn a_new_line_is_safe() {
  claim safety.faults_block(State {}) and safety.gusts_close(State {})
  claim safety.faults_are_on_line(State {}) and history.day_matches_record(State {})
  claim safety.winds_suit_layout(State {}) and State {}.layout.measures_every_station()
  claim history.wind_matches_record(State {}) and history.permits_match_record(State {})

  watching_every_section_is_enough(State {}.layout)
}

pub State is saved_state.Stored {
  // A token may be revoked while a request that used it is still on its way.
  fn check_caller(self, user: saved_state.AppUser, _now: Moment) {
    hash = user.key_hash else return
    if @people.get(user.id)?.token_hash != hash { fail error.new(401, code: "token_revoked") }
  }

  fn rules(before: State, after: State, edit tx: Tx) {
    // A new table won't compile until it's listed here, so that it gets a rule.
    State {
      people: _,
      layout: _,
      wind: _,
      anemometers: _,
      watchers: _,
      faults: _,
      day_start: _,
      day_start_entry: _,
      rounds: _,
      record: _,
      entry_count: _,
      latest_entry_at: _,
      tx_lead,
    } = after

    now = before.time_at(tx.now - tx_lead)

    // ## Checked as each change is saved, and proved

    // NOTES: The administrator.
    kept_setup = tx.keeps_rule(
      "only the administrator changes the setup",
      tx.role == access.administrator_role or safety.has_same_setup(before, after),
    )
    proved require kept_setup

    // NOTES: Faults.
    kept_faults = tx.keeps_rule(
      "only a qualified supervisor clears a fault",
      safety.only_signers_clear_faults(before, after, tx, now),
    )
    proved require kept_faults

    kept_reports = tx.keeps_rule(
      "a fault says who reported it, and when",
      safety.faults_are_genuine(before, after, tx, now),
    )
    proved require kept_reports

    // NOTES: Checks, Calm, Signatures and The day's start.
    kept_marks = tx.keeps_rule(
      "people check and sign in their own names, for today",
      safety.marks_are_genuine(before, after, tx, now),
    )
    proved require kept_marks

    kept_days = tx.keeps_rule(
      "a round's day starts at the time that was set",
      safety.days_start_on_time(before, after, now),
    )
    proved require kept_days

    kept_signatures = tx.keeps_rule(
      "only a qualified supervisor signs, and only for a station that's ready",
      safety.signatures_are_earned(before, after, now),
    )
    proved require kept_signatures

    kept_permits = tx.keeps_rule(
      "a station opens only when it's ready",
      safety.permits_are_earned(before, after, tx, now),
    )
    proved require kept_permits

    // NOTES: Closing.
    kept_minutes = tx.keeps_rule(
      "a permit's minutes are fixed as it's given",
      safety.minutes_are_fixed(before, after, now),
    )
    proved require kept_minutes

    kept_closing = tx.keeps_rule(
      "a station that closes starts again",
      safety.closing_ends_round(before, after, now),
    )
    proved require kept_closing

    kept_gaps =
      tx.keeps_rule("no permit outlasts a gap", safety.gaps_end_permits(before, after, now))
    proved require kept_gaps

    // NOTES: Signatures.
    kept_tokens = tx.keeps_rule(
      "a changed token voids its signatures",
      safety.new_tokens_void_signatures(before, after),
    )
    proved require kept_tokens

    // NOTES: The record.
    entry = audit.new_entry(before, after)
    kept_record = tx.keeps_rule(
      "the record is only added to, in the caller's name",
      audit.record_only_grows(before, after, entry, tx, now),
    )
    proved require kept_record

    kept_crew =
      tx.keeps_rule("only the crew works on the line", safety.only_crew_works(before, entry, tx))
    proved require kept_crew

    kept_truth = tx.keeps_rule(
      "an entry says what happened",
      entry.map(added => audit.is_true(before, after, added)) else true,
    )
    proved require kept_truth

    kept_recorded =
      tx.keeps_rule("every change is recorded", audit.is_recorded(before, after, entry, now))
    proved require kept_recorded

    // NOTES: The day's start.
    kept_day_start = tx.keeps_rule(
      "the day's start counts as set only by its entry",
      audit.day_start_has_entry(before, after),
    )
    proved require kept_day_start

    // ## Only proved
    // These are about rows that a change may not touch, so they never run.
    if not tx.skips_proof {
      // NOTES: Faults.
      spec blocked_stations_have_nothing = if safety.faults_block(before) {
        safety.faults_block(after)
      }

      proved require blocked_stations_have_nothing

      spec faulty_sections_stay = if safety.faults_are_on_line(before) {
        safety.faults_are_on_line(after)
      }

      proved require faulty_sections_stay

      // NOTES: Checks.
      spec changed_stations_start_again = safety.rounds_suit_layout(before, after)
      proved require changed_stations_start_again

      spec past_rounds_start_again = safety.past_rounds_start_afresh(before, after, now)
      proved require past_rounds_start_again

      // NOTES: Closing, as time passes.
      spec readings_remove_past_rounds = if entry?.event is some(:wind_logged(_)) {
        safety.has_no_past_rounds(after, now)
      }

      proved require readings_remove_past_rounds

      spec new_start_ends_other_days = if entry?.event is some(:day_start_set(_)) {
        safety.rounds_end_by_morning(after, now)
          and safety.rounds_suit_day_start(before, after, now)
      }

      proved require new_start_ends_other_days

      // NOTES: Calm, as to which anemometers a station relies on.
      proof safety.winds_answer_for_layout(before.winds(), before.layout, now)
      proof safety.winds_answer_for_layout(after.winds(), after.layout, now)
      spec suited = safety.winds_suit_layout(before)
      spec winds_follow_layout = if suited { safety.winds_suit_layout(after) }
      proved require winds_follow_layout

      spec every_station_is_measured = if before.layout.measures_every_station() {
        after.layout.measures_every_station()
      }

      proved require every_station_is_measured

      spec new_reliance_starts_again = if suited { safety.rounds_suit_anemometers(before, after) }
      proved require new_reliance_starts_again

      // NOTES: Closing, in a gust.
      spec gusts_close_stations = if suited and safety.gusts_close(before) {
        safety.gusts_close(after)
      }

      proved require gusts_close_stations

      // NOTES: Other anemometers.
      spec other_stations_are_spared = if suited
          and entry?.event is some(:wind_logged(_) | :wind_policy_set(_) | :layout_set(_)) {
        safety.wind_spares_others(before, after, now)
      }

      proved require other_stations_are_spared

      // NOTES: The record, which the rest of the data only sums up.
      proof history.wind_still_matches(before, after, entry)
      spec wind_is_as_recorded = if history.wind_matches_record(before) {
        history.wind_matches_record(after)
      }

      proved require wind_is_as_recorded

      proof history.permits_still_match(before, after, entry)
      spec permits_are_as_recorded = if suited and history.permits_match_record(before) {
        history.permits_match_record(after)
      }

      proved require permits_are_as_recorded

      spec day_start_is_as_recorded = if history.day_matches_record(before) {
        history.day_matches_record(after)
      }

      proved require day_start_is_as_recorded

      // NOTES: The day's start.
      spec approvals_follow_recorded_start = if history.day_matches_record(before)
          and entry?.event is some(:signed(_) | :opened(_)) {
        history.record_sets_day(before)
      }

      proved require approvals_follow_recorded_start

      // NOTES: Calm, by the readings in the record.
      proof history.calm_is_on_record(before, now)
      spec approvals_follow_recorded_calm = if suited
          and history.wind_matches_record(before)
          and entry?.event is some(:signed(Signed { station }) | :opened(Opened { station, .. })) {
        history.record_shows_calm(before, station, now)
      }

      proved require approvals_follow_recorded_calm
    }
  }
}
