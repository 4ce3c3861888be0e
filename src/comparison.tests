// Takes the same steps on the server and on the plain model in diary.tests, and compares each
// refusal, and each station's status after every step.
import json
import time
import server/scenarios { Reply, TestClient, kill, move_clock, start }
import ./diary {
  DayStart, Diary, Item, Mast, Pause, Period, Place, Plan, Rig, Run, Section, Signer, Speed, Step,
  Term, own_limit, watches,
}
import ./scenes {
  admin, clear, hire_signer, log_at, log_wind, long_line, opens, opens_for, qualify_until, report,
  set_up_without_day_start, shuts_down, signs, with_server, with_token,
}

with scenarios

fn time_of(minute: Int) -> Moment {
  first_midnight = time.parse("2027-03-01T00:00:00Z") else panic("that's a time")
  first_midnight + 1m * minute
}

table stations_of(plan: Plan) -> Text {
  :usual          => copy long_line
  :middle_on_spur => long_line.replace(`"sections": []`, `"sections": ["spur"]`)
  :peak_on_valley => long_line.replace(`["middle"]`, `["valley"]`)
  :doors_at_lake  => long_line.replace(`[], "checklist": ["brakes"]`, `[], "checklist": ["brakes", "doors"]`)
  :lake_adrift    => long_line.replace(`"sections": ["spur"]`, `"sections": []`)
}

data SentMast is json.Json { sections: List<Text>, limit_mps: Int? }

fn layout_of(plan: Plan, rig: Rig) -> Text {
  if rig is :bare { return stations_of(plan) }
  masts = Map.of(Mast.all, mast => {
    sections = Section.all.filter(it => watches(rig, mast, it)).map<Text>(it => it.name)
    (copy mast.name, SentMast { sections, limit_mps: own_limit(rig, mast) })
  })

  sent = json.encode(masts.filter((_, mast) => not mast.sections.is_empty()))
  stations_of(plan).replace(`"stations": {`, "\"anemometers\": {sent}, \"stations\": \{")
}

// The fitter clears the faults, so that this doesn't depend on who may sign.
type Clients {
  oli: TestClient,
  fitter: TestClient,
  signers: List<TestClient>,
  reports: List<Reply> = [],
}

// Returns the reply, if the step is one request.
fn Clients.send(edit self, step: Step, diary: Diary) -> Reply? {
  match step {
    :check(place, item) => @oli.post("/stations/{place.name}/checks/{item.name}", "")
    :sign(place, signer) => signs(@signers[Int(signer)], place.name)
    :open(place, none) => opens(@oli, place.name)
    :open(place, some(run)) => opens_for(@oli, place.name, run.minutes)
    :shut_down(place) => shuts_down(@oli, place.name)
    :reading(_) => panic("`compare` spells this out")
    :reading_at(none, speed) => log_wind(@oli, speed.mps)
    :reading_at(some(mast), speed) => log_at(@oli, mast.name, "{speed.mps}")
    :qualify(signer, term) =>
      qualify_until(signer.name, time.format(time_of(diary.minute + term.minutes)))
    :disqualify(signer) => admin().delete("/people/{signer.name}/qualification")
    :revoke_token(signer) => admin().delete("/people/{signer.name}/token")
    :set_layout(plan) => admin().put("/layout", layout_of(plan, diary.rig()))
    :set_rig(rig) => admin().put("/layout", layout_of(diary.plan(), rig))
    :set_policy(limit, period) => admin().put(
      "/wind/policy",
      json.object().put("limit_mps", limit.mps).put("calm_minutes", period.minutes).finish(),
    )
    :set_day_start(day) => {
      at = "{(day.minute / 60).zero_pad(2)}:{(day.minute % 60).zero_pad(2)}"
      admin().put("/day", json.object().put("starts_at_utc", at).finish())
    }
    :replace_token(signer) => {
      reply = admin().post("/people/{signer.name}/token", "")
      @signers[Int(signer)] = with_token(signer.name, reply.text_at("token"))
      reply
    }
    :fault(section) => {
      reply = report(@oli, section.name)
      @reports.push(reply)
      reply
    }
    :clear_faults => {
      while @reports.pop() is some(reported) { expect clear(@fitter, reported).status() == 201 }
      none
    }
    :pause(pause) => {
      move_clock(1m * pause.minutes)
      none
    }
    :set_clock_back(setback) => {
      move_clock(-1m * setback.minutes)
      none
    }
    :restart => {
      kill()
      start([])
      none
    }
  }
}

data ShownMark { by: Text }
data ShownSignature { by: Text, qualified: Bool }
data ShownPermit { at: Moment, by: Text, signers: (Text, Text), until: Moment }

data Shown {
  station: Text,
  open: Bool,
  permit: ShownPermit?,
  obstacles: List<Text>,
  faulty_sections: List<Text>,
  wind: Text,
  anemometers: Map<Text, Text>,
  checks_done: Map<Text, ShownMark>,
  checks_left: List<Text>,
  signatures: List<ShownSignature>,
}

data Listed is json.Json { stations: List<Shown> }

data ShownPerson { name: Text, qualified: Bool }
data People is json.Json { people: List<ShownPerson> }

data ShownMast { condition: Text, limit_mps: F64 }
data ShownWind is json.Json { condition: Text, anemometers: Map<Text, ShownMast> }

data ShownEvent { stopped: List<Text>? }
data ShownEntry is json.Json { event: ShownEvent? }

fn compare_status(shown: Shown, diary: Diary, place: Place) {
  done = diary.progress(place)
  sources = diary.sources_of(place)
  expect shown.station == place.name and shown.wind == diary.worst_wind(sources)
  expect shown.anemometers
    == Map.of(sources.filter_map(it => it), mast => (copy mast.name, diary.wind(mast)))
  expect shown.obstacles == diary.obstacles(place, done)
  expect Set.of(shown.faulty_sections)
    == Set.of(diary.faulty_sections(place).map<Text>(it => it.name))
  expect shown.checks_left == diary.checks_left(place, done).map<Text>(it => it.name)
  expect shown.checks_done == Map.of(done.checks, item => (copy item.name, ShownMark { by: "oli" }))
  expect shown.signatures.sorted_by(it => it.by[..])
    == done.signers
      .sorted_by(it => it.name)
      .map(signer => ShownSignature { by: signer.name, qualified: diary.is_qualified(signer) })

  expect shown.open == (done.opened_on is not none) and shown.open == (shown.permit is not none)
  if shown.permit is some(permit) and done.opened_on is some(signers) {
    // The diary has whole minutes, but a permit's own run from the very moment that it's given.
    seconds = if done.ends == done.starts + 1440 {
      0s
    } else {
      permit.at - permit.at.round_down(1m)
    }

    expect permit.by == "oli" and permit.until == time_of(done.ends) + seconds

    // If three have signed, nothing says which two the permit names.
    expect signers.count(it => it.name == permit.signers.0 or it.name == permit.signers.1) == 2
  }
}

// The other replies that depend on the time.
fn compare_wind_and_people(client: TestClient, diary: Diary) {
  wind = json.decode<ShownWind>(client.get("/wind").body)
  expect wind.condition == diary.worst_wind(diary.sources())
  expect wind.anemometers == Map.of(diary.sources().filter_map(it => it), mast => {
    (copy mast.name, ShownMast { condition: diary.wind(mast), limit_mps: F64(diary.limit(mast)) })
  })

  people = json.decode<People>(client.get("/people").body).people
  for signer in Signer.all {
    expect people.has(ShownPerson { name: signer.name, qualified: diary.is_qualified(signer) })
  }
}

table status_of(error_code: Str) -> Int {
  "anemometer_missing" => 400
  "bad_key"            => 401
  "not_qualified"      => 403
  "not_found"          => 404
  else                 => 409
}

fn compare_step(edit clients: Clients, edit diary: Diary, step: Step) {
  (refusal, sent) = (diary.refusal(step), clients.send(step, diary))
  if refusal is none { diary.note(step) }
  if sent is some(reply) {
    if refusal is some(code) {
      expect reply.text_at("error") == code and reply.status() == status_of(code)
    } else {
      expect reply.status() == if step is :open(_, _) { 200 } else { 201 }
      if json.decode<ShownEntry>(reply.body).event?.stopped is some(stopped) {
        for place in Place.all {
          expect stopped.has(place.name) == diary.has_just_stopped(place)
        }
      }
    }
  }

  // The valley comes first, and takes no steps.
  listed = json.decode<Listed>(clients.oli.get("/stations").body).stations
  for index, place in Place.all { compare_status(listed[index + 1], diary, place) }
  if step is :pause(_) | :set_clock_back(_) | :restart | :set_rig(_) {
    compare_wind_and_people(clients.oli, diary)
  }
}

fn compare(steps: [Step]) {
  with_server(() => {
    crew = set_up_without_day_start(:long)
    signers: List<TestClient> = [crew.sue, crew.sam, hire_signer("lea")]
    var clients = Clients { oli: crew.oli, fitter: hire_signer("fitter"), signers }
    var diary = Diary {}
    for step in steps {
      if step is :reading(speed) {
        for source in diary.sources() {
          compare_step(edit clients, edit diary, :reading_at(source, speed))
        }
      } else {
        compare_step(edit clients, edit diary, step)
      }
    }
  })
}

// Single steps seldom get as far as opening, so a move may be the whole morning's routine.
type Move = one(Step) | two(Step, Step) | get_ready(Place) | open_up(Place) | open_for(Place, Run)
type Moves = List<Move> where it.size <= 14

// These come before the administrator gets round to setting the start of the day.
type EarlyMoves = List<Move> where it.size <= 2

const set_day: List<Step> = [:set_day_start(:midnight)]

fn steps_of(move: Move) -> List<Step> {
  match move {
    :one(step) => [step]
    :two(first, second) => [first, second]
    :get_ready(place) => [
      :reading(:even),
      :pause(:short),
      :reading(:even),
      :check(place, :brakes),
      :check(place, :doors),
      :sign(place, :sue),
      :sign(place, :sam),
    ]
    :open_up(place) => steps_of(:get_ready(place)) + [Step.open(place, none)]
    :open_for(place, run) => steps_of(:get_ready(place)) + [Step.open(place, run)]
  }
}

test "the server agrees with a plain diary" (first_rig: Rig?, early: EarlyMoves, moves: Moves) {
  set_time_limit(5m)

  // Whatever has happened, each run ends by trying to open every station.
  compare(
    steps_of(:one(:set_rig(first_rig else :bare)))
      + early.flat_map(steps_of)
      + set_day
      + moves.flat_map(steps_of)
      + Place.all.map(place => Step.open(place, none))
  )
}

// Generated runs meet any one of these only now and then, so each is also tried by itself.
fn upsets(place: Place) -> List<List<Step>> {
  [
    [:shut_down(place)],
    [:reading(:high)],
    [:reading(:high), :set_policy(:high, :usual)],
    [:set_policy(:low, :usual), :set_policy(:even, :usual)],
    [:reading(:low), :set_policy(:low, :usual), :reading(:low), :pause(:short), :reading(:low)],
    [:set_policy(:high, :usual), :reading(:high)],
    [:set_policy(:even, :longer)],
    [:pause(:long), :pause(:short)],
    [:pause(:long), :pause(:short), :restart, :check(place, :brakes), :sign(place, :sue)],
    [:pause(:long), :pause(:short), :replace_token(:sue), :set_layout(:peak_on_valley)],
    [
      :pause(:long),
      :pause(:short),
      :set_policy(:low, :usual),
      :set_policy(:even, :usual),
      :set_clock_back(:large),
    ],
    [
      :pause(:long),
      :pause(:short),
      :set_policy(:low, :usual),
      :set_policy(:even, :usual),
      :set_day_start(:three),
    ],
    [:fault(:lower), :clear_faults],
    [:fault(:spur), :set_layout(:middle_on_spur), :set_layout(:usual), :clear_faults],
    [:set_layout(:peak_on_valley)],
    [:set_layout(:doors_at_lake)],
    [:qualify(:sue, :brief), :pause(:short)],
    [:disqualify(:sue), :qualify(:sue, :years)],
    [:disqualify(:sue), :sign(place, :lea)],
    [:replace_token(:sue)],
    [:revoke_token(:sam), :qualify(:sam, :years)],
    [:set_day_start(:soon), :pause(:long)],
    [:set_day_start(:soon), :shut_down(place), :check(place, :brakes), :pause(:long)],
    [:set_day_start(:three), :pause(:night)],
    [:set_day_start(:midnight), :set_day_start(:three), :set_day_start(:midnight)],
    [:pause(:long), :pause(:short), :set_day_start(:midnight), :reading(:even)],
    [:pause(:long), :pause(:short), :set_day_start(:three), :set_clock_back(:large)],
    [
      :set_day_start(:soon),
      :pause(:long),
      :check(place, :brakes),
      :set_clock_back(:large),
      :set_day_start(:soon),
      :pause(:long),
    ],
    [:restart],
    [:set_clock_back(:small)],
    [:set_clock_back(:small), :restart, :reading(:even)],
    [:set_clock_back(:small), :set_clock_back(:small)],
    [:set_clock_back(:small), :restart, :reading(:even), :set_clock_back(:small), :reading(:even)],
    [:set_clock_back(:large), :reading(:even)],
    [:qualify(:sue, :brief), :pause(:short), :shut_down(:middle), :set_clock_back(:small)],
  ]
}

test "each upset does what the diary says, to a station that's ready or open" {
  set_time_limit(5m)
  place = each(Place.peak, Place.lake)
  first = set_day + steps_of(each(Move.get_ready(place), Move.open_up(place)))
  compare(first + each(upsets(place)) + [Step.open(place, none)] + steps_of(:open_up(place)))
}

// Base goes on reporting, and summit's gap has just begun.
const summit_silent: List<Step> = [:pause(:long), :reading_at(:base, :even), :pause(:short)]

fn anemometer_upsets(place: Place) -> List<List<Step>> {
  [
    [:reading_at(:base, :even), :reading_at(:base, :even)],
    [:reading_at(:base, :high), :reading_at(:summit, :even)],
    [:reading_at(:summit, :high), :check(place, :brakes), :reading_at(:base, :even)],
    [:reading_at(none, :high), :reading_at(:shore, :high)],
    [:reading_at(:base, :even), :set_clock_back(:large), :reading_at(:summit, :even)],
    [:set_rig(:split), :restart],
    [:set_rig(:strict), :set_rig(:split)],
    [:set_rig(:strict), :set_clock_back(:large), :set_rig(:split)],
    [:reading(:low), :set_rig(:strict), :set_policy(:low, :usual), :set_policy(:high, :usual)],
    [:set_rig(:doubled), :reading_at(:shore, :high), :set_rig(:split), :set_rig(:doubled)],
    [:set_rig(:shifted)],
    [:set_rig(:shifted), :restart, :set_rig(:split)],
    [:set_rig(:shifted), :reading(:even), :pause(:short), :reading(:even), :set_rig(:split)],
    [:reading_at(:summit, :high), :set_rig(:shifted), :reading_at(:summit, :even)],
    [:set_rig(:bare), :reading(:even), :set_rig(:split), :set_rig(:bare)],
    [:set_layout(:lake_adrift), :check(place, :brakes), :set_rig(:doubled)],
  ]
}

test "each upset to the anemometers does what the diary says, even while one of them is silent" {
  set_time_limit(5m)
  place = each(Place.peak, Place.lake)
  var steps =
    set_day + [Step.set_rig(:split)] + steps_of(each(Move.get_ready(place), Move.open_up(place)))
  if each(false, true) { steps += summit_silent }
  compare(
    steps + each(anemometer_upsets(place)) + [Step.open(place, none)] + steps_of(:open_up(place))
  )
}

fn timed_openings(place: Place) -> List<List<Step>> {
  [
    [:open(place, :brief)],
    [:open(place, :brief), :pause(:short)],
    [:open(place, :medium), :pause(:long), :pause(:short)],
    [:open(place, :medium), :pause(:long), :pause(:short), :pause(:short)],
  ]
}

fn timed_upsets(place: Place) -> List<List<Step>> {
  [
    [:open(place, :longest), :open(place, :brief), :open(place, none)],
    [:reading(:even), :set_clock_back(:large)],
    [:reading_at(:base, :even), :set_clock_back(:small), :restart],
    [:reading(:high)],
    [:set_clock_back(:small), :reading(:even)],
    [:check(place, :brakes), :set_clock_back(:large), :sign(place, :sue)],
    [:replace_token(:sue), :set_day_start(:soon), :set_clock_back(:small)],
    [:set_policy(:low, :usual), :set_policy(:even, :usual), :reading(:even)],
    [:set_policy(:low, :usual), :set_policy(:even, :usual), :pause(:short), :reading(:even)],
    [:fault(:lower), :fault(:spur), :clear_faults],
    [:set_rig(:shifted), :set_layout(:middle_on_spur)],
  ]
}

test "each upset to a permit with minutes does what the diary says, even once they're up or in a gap" {
  set_time_limit(5m)
  place = each(Place.peak, Place.lake)
  first =
    set_day + [Step.set_rig(:split)] + steps_of(:get_ready(place)) + each(timed_openings(place))
  compare(first + each(timed_upsets(place)) + [Step.open(place, none)] + steps_of(:open_up(place)))
}
