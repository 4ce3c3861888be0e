// The stored data, and the rules that every change to it has to follow.
import error
import time { TimeOfDay }
import server/http { Request, Response }
import server/saved_state { Tx }
import server/store
import ./access
import ./audit
import ./history
import ./model/clock { steady_time }
import ./model/days
import ./model/events { Entry, Event, Opened, Remark, Signed }
import ./model/layout { Layout, watching_every_section_is_enough }
import ./model/names { Name }
import ./model/person { Person }
import ./model/rounds { Obstacle, Round }
import ./model/wind { Wind }
import ./model/winds { Watchers, Winds }
import ./safety

part closing

pub data Fault { at: Moment, by: Text, description: Remark }

pub type State {
  // By name. Nobody is ever removed, so a name always means the same person.
  pub people: store.Table<Text, Person, store.InMemory, PersonIndexes> = store.Table(),
  pub layout: Frozen<Layout> = Frozen.of(Layout.empty()),
  // These three are the parts of `winds()`. They're saved apart, so a reading writes just one.
  pub wind: Wind = Wind.new(),
  anemometers: Frozen<Map<Name, Wind>> = Frozen.of(Map()),
  watchers: Frozen<Watchers> = Frozen.of(Map()),
  // The faults that are still open, by section and number.
  pub faults: store.Table<(Text, Int), Fault> = store.Table(),
  pub day_start: TimeOfDay = TimeOfDay { hour: 0, minute: 0, second: 0, ms: 0 },  // in UTC
  // The number of the entry that set `day_start`. Until there is one, no round can begin.
  pub day_start_entry: Int? = none,
  // By station. A row's time may be up, or a gap may have ended it, so use `current_round`.
  pub rounds: store.Table<Name, Round> = store.Table(),
  // By number, from 1. It grows with every wind reading, so it's kept on disk.
  pub record: store.Table<Int, Entry, store.OnDisk, EntryIndexes> = store.Table(),
  pub readonly entry_count: Int = 0,
  pub readonly latest_entry_at: Moment? = none,
  // How far `tx.now` is ahead of the clock in the change under way. It's here for the rules to see.
  tx_lead: Duration = 0s,
}

pub State is store.Tables

pub const database = saved_state.Database<State>.new()

pub data PersonIndexes { token_hash: store.Index<Text> }

PersonIndexes is store.Indexes<Text, Person> {
  fn add_keys(edit self, _name: Text, person: Person) {
    if person.token_hash is some(hash) { @token_hash.add_unique(hash) }
  }
}

pub data EntryIndexes { kind: store.Index<Text>, station: store.Index<Text> }

EntryIndexes is store.Indexes<Int, Entry> {
  fn add_keys(edit self, _number: Int, entry: Entry) {
    @kind.add(entry.event.kind())
    for name in entry.event.stations() { @station.add(name) }
  }
}

// The time that reads and writes both go by.
pub fn State.time_at(self, clock_time: Moment) -> Moment {
  whole_ms = clock_time.round_down(1ms)

  // Data from an earlier release only has the time of its latest reading.
  recorded = @latest_entry_at else @wind.latest?.at else return whole_ms
  steady_time(whole_ms, recorded)
}

// For a read. The clock is read after the state, so that nothing in the state is from the future.
pub fn state_and_time() -> (Frozen<State>, Moment) {
  state = database.state()
  now = state.time_at(Clock.now())
  (state, now)
}

// For a write.
pub fn State.time_of(self, tx: Tx) -> Moment { @time_at(tx.now - @tx_lead) }

// Makes a route's change. `tx.now` stands still by the store's own reckoning, which a restart
// forgets and a read can't see, so this notes what the clock really shows.
pub inline fn write(
  request: Request,
  by: any saved_state.Author,
  change: saved_state.Edit<State, Response>,
) -> Response {
  database.write(request, by, (state, tx) => {
    // The store leads by a minute at most. Anything else means that the clock has moved since.
    lead = tx.now - Clock.now()
    state.tx_lead = if 0s < lead <= 1m { lead } else { 0s }
    change(edit state, edit tx)
  })
}

pub fn State.winds(self) -> Winds {
  Winds { line: @wind, anemometers: @anemometers, watchers: @watchers }
}

pub fn State.set_winds(edit self, winds: Winds) {
  @wind = winds.line
  @anemometers = winds.anemometers
  @watchers = winds.watchers
}

// Only an earlier release's data needs this. Until it has a `latest_entry_at`, `time_at` goes by
// its latest reading. A layout may drop that reading, which would move the time in mid-change.
pub fn State.hold_time(edit self, now: Moment) { @latest_entry_at = now }

pub fn State.is_day_set(self) -> Bool { @day_start_entry is not none }

pub fn State.is_qualified(self, name: Str, now: Moment) -> Bool {
  @people.get(name) is some(person) and person.is_qualified(now)
}

pub fn State.has_fault(self, section: Str) -> Bool { @faults.count_under(section) > 0 }

pub fn State.is_blocked(self, station: Name) -> Bool {
  claim result == not safety.is_clear_of_faults(self, station)

  @layout.sections_behind(station).any(section => @has_fault(section))
}

// Returns those whose signatures on this round count now.
pub fn State.qualified_signers(self, round: Round, now: Moment) -> List<Text> {
  claim every name in result { round.signatures.has(name) and @is_qualified(name, now) }
  claim if result.size >= 2 { result[0] != result[1] }

  round.signatures.keys().filter(name => @is_qualified(name, now))
}

// Returns all that keeps the station from opening now.
pub fn State.obstacles(self, station: Name, now: Moment) -> List<Obstacle> {
  checklist = error.found(@layout.stations.get(station)).checklist
  round = @current_round(station, now)
  var found = List<Obstacle>()
  if not @is_day_set() { found.push(:day_not_set) }
  if @is_blocked(station) { found.push(:fault) }
  if not checklist.all(item => round.checks.has(item)) { found.push(:checks_unfinished) }
  if @winds().condition(station, now) is not :calm { found.push(:wind_not_calm) }
  if @qualified_signers(round, now).size < 2 { found.push(:signatures_missing) }
  found
}

// The number that `write_down` will give next, for a change that has to store it beforehand.
pub fn State.next_entry_number(self) -> Int { @entry_count + 1 }

// Adds an entry to the record, and returns its number.
pub fn State.write_down(edit self, tx: Tx, take event: Event) -> Int {
  at = @time_of(tx)
  @latest_entry_at = at
  @entry_count = @next_entry_number()
  @record.insert(@entry_count, Entry { at, by: tx.user_id, event })
  @entry_count
}

pub proof fn a_new_line_is_safe() {
  claim safety.faults_block(State {}) and safety.gusts_close(State {})
  claim safety.faults_are_on_line(State {}) and history.day_matches_record(State {})
  claim safety.winds_suit_layout(State {}) and State {}.layout.measures_every_station()
  claim history.wind_matches_record(State {}) and history.permits_match_record(State {})

  watching_every_section_is_enough(State {}.layout)
}

pub State is saved_state.Stored {
  // A token may be revoked while a request that used it is still on its way.
  fn check_caller(self, user: saved_state.AppUser, _now: Moment) {
    hash = user.key_hash else return
    if @people.get(user.id)?.token_hash != hash { fail error.new(401, code: "token_revoked") }
  }

  fn rules(before: State, after: State, edit tx: Tx) {
    // A new table won't compile until it's listed here, so that it gets a rule.
    State {
      people: _,
      layout: _,
      wind: _,
      anemometers: _,
      watchers: _,
      faults: _,
      day_start: _,
      day_start_entry: _,
      rounds: _,
      record: _,
      entry_count: _,
      latest_entry_at: _,
      tx_lead,
    } = after

    now = before.time_at(tx.now - tx_lead)

    kept_setup = tx.keeps_rule(
      "only the administrator changes the setup",
      tx.role == access.administrator_role or safety.has_same_setup(before, after),
    )
    proved require kept_setup

    kept_faults = tx.keeps_rule(
      "only a qualified supervisor clears a fault",
      safety.only_signers_clear_faults(before, after, tx, now),
    )
    proved require kept_faults

    kept_reports = tx.keeps_rule(
      "a fault says who reported it, and when",
      safety.faults_are_genuine(before, after, tx, now),
    )
    proved require kept_reports

    kept_marks = tx.keeps_rule(
      "people check and sign in their own names, for today",
      safety.marks_are_genuine(before, after, tx, now),
    )
    proved require kept_marks

    kept_days = tx.keeps_rule(
      "a round's day starts at the time that was set",
      safety.days_start_on_time(before, after, now),
    )
    proved require kept_days

    kept_signatures = tx.keeps_rule(
      "only a qualified supervisor signs, and only for a station that's ready",
      safety.signatures_are_earned(before, after, now),
    )
    proved require kept_signatures

    kept_permits = tx.keeps_rule(
      "a station opens only when it's ready",
      safety.permits_are_earned(before, after, tx, now),
    )
    proved require kept_permits

    kept_minutes = tx.keeps_rule(
      "a permit's minutes are fixed as it's given",
      safety.minutes_are_fixed(before, after, now),
    )
    proved require kept_minutes

    kept_closing = tx.keeps_rule(
      "a station that closes starts again",
      safety.closing_ends_round(before, after, now),
    )
    proved require kept_closing

    kept_gaps =
      tx.keeps_rule("no permit outlasts a gap", safety.gaps_end_permits(before, after, now))
    proved require kept_gaps

    kept_tokens = tx.keeps_rule(
      "a changed token voids its signatures",
      safety.new_tokens_void_signatures(before, after),
    )
    proved require kept_tokens

    entry = audit.new_entry(before, after)
    kept_record = tx.keeps_rule(
      "the record is only added to, in the caller's name",
      audit.record_only_grows(before, after, entry, tx, now),
    )
    proved require kept_record

    kept_crew =
      tx.keeps_rule("only the crew works on the line", safety.only_crew_works(before, entry, tx))
    proved require kept_crew

    kept_truth = tx.keeps_rule(
      "an entry says what happened",
      entry.map(added => audit.is_true(before, after, added)) else true,
    )
    proved require kept_truth

    kept_recorded =
      tx.keeps_rule("every change is recorded", audit.is_recorded(before, after, entry, now))
    proved require kept_recorded

    kept_day_start = tx.keeps_rule(
      "the day's start counts as set only by its entry",
      audit.day_start_has_entry(before, after),
    )
    proved require kept_day_start

    // These are about rows that a change may not touch, so they're proved but never run.
    if not tx.skips_proof {
      proved require if safety.faults_block(before) { safety.faults_block(after) }
      proved require if safety.faults_are_on_line(before) { safety.faults_are_on_line(after) }
      proved require safety.rounds_suit_layout(before, after)
      proved require safety.past_rounds_start_afresh(before, after, now)
      proved require if entry?.event is some(:wind_logged(_)) {
        safety.has_no_past_rounds(after, now)
      }

      proved require if entry?.event is some(:day_start_set(_)) {
        safety.rounds_end_by_morning(after, now)
          and safety.rounds_suit_day_start(before, after, now)
      }

      proof safety.winds_answer_for_layout(before.winds(), before.layout, now)
      proof safety.winds_answer_for_layout(after.winds(), after.layout, now)
      spec suited = safety.winds_suit_layout(before)
      proved require if suited { safety.winds_suit_layout(after) }
      proved require if before.layout.measures_every_station() {
        after.layout.measures_every_station()
      }

      proved require if suited { safety.rounds_suit_anemometers(before, after) }
      proved require if suited and safety.gusts_close(before) { safety.gusts_close(after) }
      proved require if suited
          and entry?.event is some(:wind_logged(_) | :wind_policy_set(_) | :layout_set(_)) {
        safety.wind_spares_others(before, after, now)
      }

      proof history.wind_still_matches(before, after, entry)
      proved require if history.wind_matches_record(before) { history.wind_matches_record(after) }

      proof history.permits_still_match(before, after, entry)
      proved require if suited and history.permits_match_record(before) {
        history.permits_match_record(after)
      }

      proved require if history.day_matches_record(before) { history.day_matches_record(after) }
      proved require if history.day_matches_record(before)
          and entry?.event is some(:signed(_) | :opened(_)) {
        history.record_sets_day(before)
      }

      proof history.calm_is_on_record(before, now)
      proved require if suited
          and history.wind_matches_record(before)
          and entry?.event is some(:signed(Signed { station }) | :opened(Opened { station, .. })) {
        history.record_shows_calm(before, station, now)
      }
    }
  }
}
