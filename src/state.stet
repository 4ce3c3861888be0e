// The stored data, its clock and its record. closing.stet has what ends a station's round, and
// rules.stet has the rules that every change has to follow.
import error
import time { TimeOfDay }
import server/http { Request, Response }
import server/saved_state { Tx }
import server/store
import ./access
import ./audit
import ./history
import ./model/clock { steady_time }
import ./model/days
import ./model/events { Entry, Event, Opened, Remark, Signed }
import ./model/layout { Layout, watching_every_section_is_enough }
import ./model/names { Name }
import ./model/person { Person }
import ./model/rounds { Obstacle, Round }
import ./model/wind { Wind }
import ./model/winds { Watchers, Winds }
import ./safety

part closing, rules

pub data Fault { at: Moment, by: Text, description: Remark }

pub type State {
  // By name. Nobody is ever removed, so a name always means the same person.
  pub people: store.Table<Text, Person, store.InMemory, PersonIndexes> = store.Table(),
  pub layout: Frozen<Layout> = Frozen.of(Layout.empty()),
  // These three are the parts of `winds()`. They're saved apart, so a reading writes just one.
  pub wind: Wind = Wind.new(),
  anemometers: Frozen<Map<Name, Wind>> = Frozen.of(Map()),
  watchers: Frozen<Watchers> = Frozen.of(Map()),
  // The faults that are still open, by section and number.
  pub faults: store.Table<(Text, Int), Fault> = store.Table(),
  pub day_start: TimeOfDay = TimeOfDay { hour: 0, minute: 0, second: 0, ms: 0 },  // in UTC
  // The number of the entry that set `day_start`. Until there is one, no round can begin.
  pub day_start_entry: Int? = none,
  // By station. A row's time may be up, or a gap may have ended it, so use `current_round`.
  pub rounds: store.Table<Name, Round> = store.Table(),
  // By number, from 1. It grows with every wind reading, so it's kept on disk.
  pub record: store.Table<Int, Entry, store.OnDisk, EntryIndexes> = store.Table(),
  pub readonly entry_count: Int = 0,
  pub readonly latest_entry_at: Moment? = none,
  // How far `tx.now` is ahead of the clock in the change under way. It's here for the rules to see.
  tx_lead: Duration = 0s,
}

pub State is store.Tables

pub const database = saved_state.Database<State>.new()

pub data PersonIndexes { token_hash: store.Index<Text> }

PersonIndexes is store.Indexes<Text, Person> {
  fn add_keys(edit self, _name: Text, person: Person) {
    if person.token_hash is some(hash) { @token_hash.add_unique(hash) }
  }
}

pub data EntryIndexes { kind: store.Index<Text>, station: store.Index<Text> }

EntryIndexes is store.Indexes<Int, Entry> {
  fn add_keys(edit self, _number: Int, entry: Entry) {
    @kind.add(entry.event.kind())
    for name in entry.event.stations() { @station.add(name) }
  }
}

// The time that reads and writes both go by.
pub fn State.time_at(self, clock_time: Moment) -> Moment {
  whole_ms = clock_time.round_down(1ms)

  // Data from an earlier release only has the time of its latest reading.
  recorded = @latest_entry_at else @wind.latest?.at else return whole_ms
  steady_time(whole_ms, recorded)
}

// For a read. The clock is read after the state, so that nothing in the state is from the future.
pub fn state_and_time() -> (Frozen<State>, Moment) {
  state = database.state()
  now = state.time_at(Clock.now())
  (state, now)
}

// For a write.
pub fn State.time_of(self, tx: Tx) -> Moment { @time_at(tx.now - @tx_lead) }

// Makes a route's change. `tx.now` stands still by the store's own reckoning, which a restart
// forgets and a read can't see, so this notes what the clock really shows.
pub inline fn write(
  request: Request,
  by: any saved_state.Author,
  change: saved_state.Edit<State, Response>,
) -> Response {
  database.write(request, by, (state, tx) => {
    // The store leads by a minute at most. Anything else means that the clock has moved since.
    lead = tx.now - Clock.now()
    state.tx_lead = if 0s < lead <= 1m { lead } else { 0s }
    change(edit state, edit tx)
  })
}

pub fn State.winds(self) -> Winds {
  Winds { line: @wind, anemometers: @anemometers, watchers: @watchers }
}

pub fn State.set_winds(edit self, winds: Winds) {
  @wind = winds.line
  @anemometers = winds.anemometers
  @watchers = winds.watchers
}

// Only an earlier release's data needs this. Until it has a `latest_entry_at`, `time_at` goes by
// its latest reading. A layout may drop that reading, which would move the time in mid-change.
pub fn State.hold_time(edit self, now: Moment) { @latest_entry_at = now }

pub fn State.is_day_set(self) -> Bool { @day_start_entry is not none }

pub fn State.is_qualified(self, name: Str, now: Moment) -> Bool {
  @people.get(name) is some(person) and person.is_qualified(now)
}

pub fn State.has_fault(self, section: Str) -> Bool { @faults.count_under(section) > 0 }

pub fn State.is_blocked(self, station: Name) -> Bool {
  claim result == not safety.is_clear_of_faults(self, station)

  @layout.sections_behind(station).any(section => @has_fault(section))
}

// Returns those whose signatures on this round count now.
pub fn State.qualified_signers(self, round: Round, now: Moment) -> List<Text> {
  claim every name in result { round.signatures.has(name) and @is_qualified(name, now) }
  claim if result.size >= 2 { result[0] != result[1] }

  round.signatures.keys().filter(name => @is_qualified(name, now))
}

// Returns all that keeps the station from opening now.
pub fn State.obstacles(self, station: Name, now: Moment) -> List<Obstacle> {
  checklist = error.found(@layout.stations.get(station)).checklist
  round = @current_round(station, now)
  var found = List<Obstacle>()
  if not @is_day_set() { found.push(:day_not_set) }
  if @is_blocked(station) { found.push(:fault) }
  if not checklist.all(item => round.checks.has(item)) { found.push(:checks_unfinished) }
  if @winds().condition(station, now) is not :calm { found.push(:wind_not_calm) }
  if @qualified_signers(round, now).size < 2 { found.push(:signatures_missing) }
  found
}

// The number that `write_down` will give next, for a change that has to store it beforehand.
pub fn State.next_entry_number(self) -> Int { @entry_count + 1 }

// Adds an entry to the record, and returns its number.
pub fn State.write_down(edit self, tx: Tx, take event: Event) -> Int {
  at = @time_of(tx)
  @latest_entry_at = at
  @entry_count = @next_entry_number()
  @record.insert(@entry_count, Entry { at, by: tx.user_id, event })
  @entry_count
}
