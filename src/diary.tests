// A slow, plain model of the service, written from SPEC.md and NOTES.md. It keeps only a diary, and
// reads that back to answer anything. comparison.tests compares the server with it.
pub type Place = middle | peak | lake
pub type Section = lower | upper | spur
pub type Item = brakes | doors
pub type Signer = sue | sam | lea

// How the layout differs from the long line in scenes.tests.
pub type Plan =
  | usual
  | middle_on_spur  // The middle station also depends on the spur.
  | peak_on_valley  // The peak depends on the valley directly, and not on the middle station.
  | doors_at_lake   // The lake's checklist also has the doors.
  | lake_adrift     // The lake depends on no section.

// Where a `Mast?` is none, it means the single series of a line with no anemometers.
pub type Mast = base | summit | shore

// Which anemometers the layout has.
pub type Rig =
  | bare
  | split    // Summit watches the upper section, and base the others.
  | strict   // The same, but summit has a low limit of its own, and base an even one.
  | doubled  // Shore watches the spur too.
  | shifted  // Summit watches the spur in place of base.

pub table watches(rig: Rig, mast: Mast, section: Section) -> Bool {
  :bare    | _       | _               => false
  :shifted | :base   | :spur           => false
  :shifted | :summit | :spur           => true
  :doubled | :shore  | :spur           => true
  _        | :base   | :lower or :spur => true
  _        | :summit | :upper          => true
  _        | _       | _               => false
}

pub table own_limit(rig: Rig, mast: Mast) -> Int? {
  :strict | :summit => 14
  :strict | :base   => 15
  _       | _       => none
}

// Both the readings and the limits come from these.
pub table Speed | mps: Int {
  low           | 14
  even          | 15
  high          | 16
}

pub table Pause | minutes: Int {
  short         | 3
  long          | 8
  night         | 900
}

// How far the clock is set back.
pub table Setback | minutes: Int {
  small           | 1
  large           | 4
}

pub table Period | minutes: Int {
  usual          | 2
  longer         | 5
}

// A scene starts at 09:00, so short pauses are enough to pass the last of these.
pub table DayStart | minute: Int {
  midnight         | 0
  three            | 3 * 60
  soon             | 9 * 60 + 10
}

pub table Term | minutes: Int {
  brief        | 3
  years        | 1_000_000
}

// How long a station is opened for. Pauses can end just on the first two, and the second runs out
// during a gap if the readings stop.
pub table Run | minutes: Int {
  brief       | 3
  medium      | 14
  longest     | 1440
}

pub type Step =
  | check(Place, Item)
  | sign(Place, Signer)
  | open(Place, Run?)
  | shut_down(Place)
  | reading(Speed)  // This stands for a `reading_at` from each of the line's sources.
  | reading_at(Mast?, Speed)
  | fault(Section)
  | clear_faults
  | qualify(Signer, Term)
  | disqualify(Signer)
  | replace_token(Signer)
  | revoke_token(Signer)
  | set_layout(Plan)
  | set_rig(Rig)
  | set_policy(Speed, Period)
  | set_day_start(DayStart)
  | pause(Pause)
  | set_clock_back(Setback)
  | restart

table rests_on(plan: Plan, place: Place, section: Section) -> Bool {
  _               | :middle or :peak | :lower => true
  _               | :peak            | :upper => true
  :lake_adrift    | :lake            | _      => false
  _               | :lake            | :spur  => true
  :middle_on_spur | :middle or :peak | :spur  => true
  _               | _                | _      => false
}

fn sections_of(plan: Plan, place: Place) -> List<Section> {
  Section.all.filter(section => rests_on(plan, place, section))
}

fn checklist_of(plan: Plan, place: Place) -> List<Item> {
  if plan is :doors_at_lake and place is :lake { [:brakes, :doors] } else { [:brakes] }
}

const first_minute = 9 * 60

// The steps that were accepted, each with its minute since the first day's midnight.
pub data Diary { lines: List<(Int, Step)> = [], minute: Int = first_minute }

pub fn Diary.note(edit self, step: Step) {
  @lines.push((@minute, step))

  // Time stands still while the clock is up to a minute behind the record.
  (clock, recorded) = (@clock(), @last_recorded())
  @minute = if clock == recorded - 1 { recorded } else { clock }
}

fn Diary.clock(self) -> Int {
  first_minute + @lines.sum(((_, step)) => match step {
    :pause(pause) => pause.minutes
    :set_clock_back(setback) => -setback.minutes
    else => 0
  })
}

// The minute of the record's latest entry.
fn Diary.last_recorded(self) -> Int {
  for line, (minute, step) in reverse @lines {
    is_recorded = match step {
      :pause(_) | :set_clock_back(_) | :restart => false
      :open(place, _) => @before(line).progress(place).opened_on is none
      :clear_faults => Section.all.any(section => @before(line).is_faulty(section))
      else => true
    }

    if is_recorded { return minute }
  }

  first_minute
}

// The diary as it was just before this line was written.
fn Diary.before(self, line: Int) -> Diary {
  Diary { lines: copy @lines[..line], minute: @lines[line].0 }
}

// The diary as it was just after.
fn Diary.after(self, line: Int) -> Diary {
  Diary { lines: copy @lines[..line + 1], minute: @lines[line].0 }
}

pub fn Diary.plan(self) -> Plan {
  for (_, step) in reverse @lines {
    if step is :set_layout(plan) { return plan }
  }

  :usual
}

pub fn Diary.rig(self) -> Rig {
  for (_, step) in reverse @lines {
    if step is :set_rig(rig) { return rig }
  }

  :bare
}

pub fn Diary.sources(self) -> List<Mast?> { sources_on(@rig(), Section.all) }

pub fn Diary.sources_of(self, place: Place) -> List<Mast?> {
  sections = sections_of(@plan(), place)
  if sections.is_empty() { @sources() } else { sources_on(@rig(), sections) }
}

fn sources_on(rig: Rig, sections: [Section]) -> List<Mast?> {
  if rig is :bare { return [none] }
  Mast.all.filter(mast => sections.any(section => watches(rig, mast, section))).map(it => some(it))
}

fn Diary.policy(self) -> (Speed, Period) {
  for (_, step) in reverse @lines {
    if step is :set_policy(limit, period) { return (limit, period) }
  }

  (:even, :usual)
}

pub fn Diary.limit(self, source: Mast?) -> Int {
  general = @policy().0.mps
  if source is some(mast) and own_limit(@rig(), mast) is some(own) {
    min(own, general)
  } else {
    general
  }
}

fn Diary.is_day_set(self) -> Bool { @lines.any(((_, step)) => step is :set_day_start(_)) }

// The first minute after this one at which a day starts.
fn Diary.next_morning(self) -> Int {
  var start = DayStart.midnight, minute = @minute + 1
  for (_, step) in @lines {
    if step is :set_day_start(new) { start = new }
  }

  while minute % 1440 != start.minute { minute += 1 }
  minute
}

pub fn Diary.is_qualified(self, signer: Signer) -> Bool {
  for (minute, step) in reverse @lines {
    if step is :qualify(who, term) and who == signer { return @minute < minute + term.minutes }
    if step == :disqualify(signer) or step == :revoke_token(signer) { return false }
  }

  true
}

fn Diary.has_token(self, signer: Signer) -> Bool {
  for (_, step) in reverse @lines {
    if step == :replace_token(signer) { return true }
    if step == :revoke_token(signer) { return false }
  }

  true
}

fn Diary.is_faulty(self, section: Section) -> Bool {
  for (_, step) in reverse @lines {
    if step is :clear_faults { return false }
    if step == :fault(section) { return true }
  }

  false
}

pub fn Diary.faulty_sections(self, place: Place) -> List<Section> {
  sections_of(@plan(), place).filter(section => @is_faulty(section))
}

fn Diary.latest_reading(self, source: Mast?) -> (Int, Speed)? {
  for (minute, step) in reverse @lines {
    if step is :reading_at(from, speed) and from == source { return (minute, speed) }
    if removes(step, source) { break }
  }

  none
}

fn removes(step: Step, source: Mast?) -> Bool {
  step is :set_rig(rig) and not sources_on(rig, Section.all).has(source)
}

fn gains_section(source: Mast?, was: Rig, rig: Rig) -> Bool {
  source is some(mast)
    and Section.all.any(section => watches(rig, mast, section) and not watches(was, mast, section))
}

// Requests take a moment, so ten of the diary's minutes are just over ten of the server's.
fn is_gap(from: Int, to: Int) -> Bool { to < from or to - from >= 10 }

fn Diary.is_silent(self, source: Mast?) -> Bool {
  (latest, _) = @latest_reading(source) else return true
  is_gap(latest, @minute)
}

fn Diary.has_gap(self, place: Place) -> Bool {
  @sources_of(place).any(source => @is_silent(source))
}

pub fn Diary.wind(self, source: Mast?) -> Text {
  (latest, speed) = @latest_reading(source) else return "stale"
  if speed.mps > @limit(source) { return "gust" }
  if is_gap(latest, @minute) { return "stale" }

  var later = latest
  for line, (minute, step) in reverse @lines {
    limit = @before(line).limit(source)
    if removes(step, source) or @after(line).limit(source) < limit { break }
    if step is :set_rig(rig) and gains_section(source, @before(line).rig(), rig) { break }
    :reading_at(from, earlier) = step else continue
    if from != source {
      if @before(line).is_silent(source) { break }
      continue
    }

    if earlier.mps > limit or is_gap(minute, later) { break }
    if latest - minute >= @policy().1.minutes { return "calm" }
    later = minute
  }

  "settling"
}

pub fn Diary.worst_wind(self, sources: [Mast?]) -> Text {
  found = sources.map(source => @wind(source))
  for word in ["gust", "stale", "settling"] {
    if found.has(word) { return word }
  }

  "calm"
}

// What has been done to open a station, and still stands. It counts from the minute `starts` to
// just before `ends`, and `opened_on` is those whose signatures counted when it opened.
pub data Progress {
  starts: Int = 0,
  ends: Int = 0,
  checks: List<Item> = [],
  signers: List<Signer> = [],
  opened_on: List<Signer>? = none,
  is_beyond_return: Bool = false,  // A gap closed it, and then a lower limit made a gust.
}

// What's left of it if the wind at the place is a gust.
fn Diary.after_wind(self, place: Place, done: Progress) -> Progress {
  is_gust = @sources_of(place).any(source => {
    @latest_reading(source) is some((_, speed)) and speed.mps > @limit(source)
  })

  if not is_gust { return done }
  if @is_closed_by_gap(place, done) {
    return Progress { starts: done.starts, ends: done.ends, is_beyond_return: true }
  }

  if done.opened_on is none { Progress { ..done, signers: [] } } else { Progress {} }
}

fn Diary.is_closed_by_gap(self, place: Place, done: Progress) -> Bool {
  done.is_beyond_return or (done.opened_on is not none and @has_gap(place))
}

// What's left of it at the diary's minute.
fn Diary.standing(self, place: Place, done: Progress) -> Progress {
  if @is_closed_by_gap(place, done) { return Progress {} }
  if done.starts <= @minute < done.ends { done } else { Progress {} }
}

pub fn Diary.progress(self, place: Place) -> Progress { @standing(place, @last_known(place)) }

// Whether the entry for the latest line lists the place as stopped.
pub fn Diary.has_just_stopped(self, place: Place) -> Bool {
  last = @lines.size - 1
  then = @before(last)
  was = then.last_known(place)
  @progress(place) != then.progress(place)
    or (@lines[last].1 is :reading_at(_, _)
      and then.is_closed_by_gap(place, was)
      and @minute < was.ends)
}

// What time alone has ended comes back with the clock, until a reading or a new check follows.
fn Diary.last_known(self, place: Place) -> Progress {
  var done = Progress {}
  for line, (minute, step) in @lines {
    then = @before(line)
    match step {
      :check(at, item) if at == place => {
        done = then.standing(place, done)
        if done.checks.is_empty() {
          done.ends = then.next_morning()
          done.starts = done.ends - 1440
        }

        done.checks.push(item)
      }
      :sign(at, signer) if at == place => done.signers.push(signer)
      :open(at, run) if at == place and done.opened_on is none => {
        done.opened_on = done.signers.filter(signer => then.is_qualified(signer))
        if run is some(asked) { done.ends = min(done.ends, minute + asked.minutes) }
      }
      :shut_down(at) if at == place => done = Progress {}
      :fault(section) if rests_on(then.plan(), place, section) => done = Progress {}
      :reading_at(_, _) => {
        if minute >= done.ends or then.is_closed_by_gap(place, done) { done = Progress {} }
      }
      :set_day_start(start) => {
        if done.starts.floor_mod(1440) != start.minute or minute < done.starts {
          done = Progress {}
        }
      }
      :replace_token(who) | :revoke_token(who) => done.signers.retain(signer => signer != who)
      :set_layout(_) | :set_rig(_) => if @after(line).setting_of(place) != then.setting_of(place) {
        done = Progress {}
      }
      else => {}
    }

    if done != Progress {} and step is :reading_at(_, _) | :set_policy(_, _) | :set_rig(_) {
      done = @after(line).after_wind(place, done)
    }
  }

  done
}

// What a layout can't change without shutting the place down.
fn Diary.setting_of(self, place: Place) -> (List<Section>, List<Item>, List<Mast?>) {
  (sections_of(@plan(), place), checklist_of(@plan(), place), @sources_of(place))
}

pub fn Diary.checks_left(self, place: Place, done: Progress) -> List<Item> {
  checklist_of(@plan(), place).filter(item => not done.checks.has(item))
}

pub fn Diary.obstacles(self, place: Place, done: Progress) -> List<Text> {
  var found = List<Text>()
  if done.opened_on is not none { return found }
  if not @is_day_set() { found.push("day_not_set") }
  if not @faulty_sections(place).is_empty() { found.push("fault") }
  if not @checks_left(place, done).is_empty() { found.push("checks_unfinished") }
  if @worst_wind(@sources_of(place)) != "calm" { found.push("wind_not_calm") }
  if done.signers.count(signer => @is_qualified(signer)) < 2 { found.push("signatures_missing") }
  found
}

// Returns the error that the step gets, or none if it's accepted.
pub fn Diary.refusal(self, step: Step) -> Text? {
  match step {
    :check(place, item) => {
      if not checklist_of(@plan(), place).has(item) { return "not_found" }
      if not @is_day_set() { return "day_not_set" }
      if not @faulty_sections(place).is_empty() { return "fault" }
      if @progress(place).checks.has(item) { "already_checked" } else { none }
    }
    :sign(place, signer) => {
      done = @progress(place)
      if not @has_token(signer) { return "bad_key" }
      if not @is_qualified(signer) { return "not_qualified" }
      if done.opened_on is not none { return "already_open" }
      if @obstacles(place, done).first() is some(first) and first != "signatures_missing" {
        return first
      }

      if done.signers.has(signer) { "already_signed" } else { none }
    }
    :reading_at(source, _) if not @sources().has(source) => if source is none {
      "anemometer_missing"
    } else {
      "not_found"
    }
    :open(place, _) => @obstacles(place, @progress(place)).first()
    else => none
  }
}
