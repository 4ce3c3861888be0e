// Takes the same steps on the server and on the plain model in diary.tests, and compares each
// refusal, and each station's status after every step.
import json
import time
import server/scenarios { Reply, TestClient, kill, move_clock, start }
import ./diary {
  DayStart, Diary, Item, Pause, Period, Place, Plan, Section, Signer, Speed, Step, Term,
}
import ./scenes {
  admin, clear, hire_signer, line, log_wind, opens, qualify_until, report, set_up_line, shuts_down,
  signs, with_server, with_token,
}

with scenarios

fn time_of(minute: Int) -> Text {
  first_midnight = time.parse("2027-03-01T00:00:00Z") else panic("that's a time")
  time.format(first_midnight + 1m * minute)
}

table layout_of(plan: Plan) -> Text {
  :usual          => copy line
  :middle_on_spur => line.replace(`"sections": []`, `"sections": ["spur"]`)
  :peak_on_valley => line.replace(`["middle"]`, `["valley"]`)
  :doors_at_lake  => line.replace(`[], "checklist": ["brakes"]`, `[], "checklist": ["brakes", "doors"]`)
}

// The fitter clears the faults, so that this doesn't depend on who may sign.
type Clients {
  oli: TestClient,
  fitter: TestClient,
  signers: List<TestClient>,
  reports: List<Reply> = [],
}

// Returns the reply, if the step is one request. `minute` is the diary's.
fn Clients.send(edit self, step: Step, minute: Int) -> Reply? {
  match step {
    :check(place, item) => @oli.post("/stations/{place.name}/checks/{item.name}", "")
    :sign(place, signer) => signs(@signers[Int(signer)], place.name)
    :open(place) => opens(@oli, place.name)
    :shut_down(place) => shuts_down(@oli, place.name)
    :reading(speed) => log_wind(@oli, speed.mps)
    :qualify(signer, term) => qualify_until(signer.name, time_of(minute + term.minutes))
    :disqualify(signer) => admin().delete("/people/{signer.name}/qualification")
    :revoke_token(signer) => admin().delete("/people/{signer.name}/token")
    :set_layout(plan) => admin().put("/layout", layout_of(plan))
    :set_policy(limit, period) => admin().put(
      "/wind/policy",
      json.object().put("limit_mps", limit.mps).put("calm_minutes", period.minutes).finish(),
    )
    :set_day_start(day) => {
      at = "{(day.minute / 60).zero_pad(2)}:{(day.minute % 60).zero_pad(2)}"
      admin().put("/day", json.object().put("starts_at_utc", at).finish())
    }
    :replace_token(signer) => {
      reply = admin().post("/people/{signer.name}/token", "")
      @signers[Int(signer)] = with_token(signer.name, reply.text_at("token"))
      reply
    }
    :fault(section) => {
      reply = report(@oli, section.name)
      @reports.push(reply)
      reply
    }
    :clear_faults => {
      while @reports.pop() is some(reported) { expect clear(@fitter, reported).status() == 201 }
      none
    }
    :pause(pause) => {
      move_clock(1m * pause.minutes)
      none
    }
    :set_clock_back(setback) => {
      move_clock(-1m * setback.minutes)
      none
    }
    :restart => {
      kill()
      start([])
      none
    }
  }
}

data ShownMark { by: Text }
data ShownSignature { by: Text, qualified: Bool }
data ShownPermit { by: Text, signers: (Text, Text), until: Text }

data Shown {
  station: Text,
  open: Bool,
  permit: ShownPermit?,
  obstacles: List<Text>,
  faulty_sections: List<Text>,
  wind: Text,
  checks_done: Map<Text, ShownMark>,
  checks_left: List<Text>,
  signatures: List<ShownSignature>,
}

data Listed is json.Json { stations: List<Shown> }

data ShownPerson { name: Text, qualified: Bool }
data People is json.Json { people: List<ShownPerson> }

fn compare_status(shown: Shown, diary: Diary, place: Place) {
  done = diary.progress(place)
  expect shown.station == place.name and shown.wind == diary.wind()
  expect shown.obstacles == diary.obstacles(place, done)
  expect Set.of(shown.faulty_sections)
    == Set.of(diary.faulty_sections(place).map<Text>(it => it.name))
  expect shown.checks_left == diary.checks_left(place, done).map<Text>(it => it.name)
  expect shown.checks_done == Map.of(done.checks, item => (copy item.name, ShownMark { by: "oli" }))
  expect shown.signatures.sorted_by(it => it.by[..])
    == done.signers
      .sorted_by(it => it.name)
      .map(signer => ShownSignature { by: signer.name, qualified: diary.is_qualified(signer) })

  expect shown.open == (done.opened_on is not none) and shown.open == (shown.permit is not none)
  if shown.permit is some(permit) and done.opened_on is some(signers) {
    expect permit.by == "oli" and permit.until == time_of(done.ends)

    // If three have signed, nothing says which two the permit names.
    expect signers.count(it => it.name == permit.signers.0 or it.name == permit.signers.1) == 2
  }
}

// The other replies that depend on the time.
fn compare_wind_and_people(client: TestClient, diary: Diary) {
  expect client.get("/wind").text_at("condition") == diary.wind()
  people = json.decode<People>(client.get("/people").body).people
  for signer in Signer.all {
    expect people.has(ShownPerson { name: signer.name, qualified: diary.is_qualified(signer) })
  }
}

table status_of(error_code: Str) -> Int {
  "bad_key"       => 401
  "not_qualified" => 403
  "not_found"     => 404
  else            => 409
}

fn compare(steps: [Step]) {
  with_server(() => {
    crew = set_up_line(day_start: none)
    signers: List<TestClient> = [crew.sue, crew.sam, hire_signer("lea")]
    var clients = Clients { oli: crew.oli, fitter: hire_signer("fitter"), signers }
    var diary = Diary {}
    for step in steps {
      refusal = diary.refusal(step)
      if clients.send(step, diary.minute) is some(reply) {
        if refusal is some(code) {
          expect reply.text_at("error") == code and reply.status() == status_of(code)
        } else {
          expect reply.status() == if step is :open(_) { 200 } else { 201 }
        }
      }

      if refusal is none { diary.note(step) }

      // The valley comes first, and takes no steps.
      listed = json.decode<Listed>(crew.oli.get("/stations").body).stations
      for index, place in Place.all { compare_status(listed[index + 1], diary, place) }
      if step is :pause(_) | :set_clock_back(_) | :restart {
        compare_wind_and_people(crew.oli, diary)
      }
    }
  })
}

// Single steps seldom get as far as opening, so a move may be the whole morning's routine.
type Move = one(Step) | two(Step, Step) | get_ready(Place) | open_up(Place)
type Moves = List<Move> where it.size <= 14

// These come before the administrator gets round to setting the start of the day.
type EarlyMoves = List<Move> where it.size <= 2

const set_day: List<Step> = [:set_day_start(:midnight)]

fn steps_of(move: Move) -> List<Step> {
  match move {
    :one(step) => [step]
    :two(first, second) => [first, second]
    :get_ready(place) => [
      :reading(:even),
      :pause(:short),
      :reading(:even),
      :check(place, :brakes),
      :check(place, :doors),
      :sign(place, :sue),
      :sign(place, :sam),
    ]
    :open_up(place) => steps_of(:get_ready(place)) + [Step.open(place)]
  }
}

test "the server agrees with a plain diary" (early: EarlyMoves, moves: Moves) {
  set_time_limit(5m)

  // Whatever has happened, each run ends by trying to open every station.
  compare(
    early.flat_map(steps_of)
      + set_day
      + moves.flat_map(steps_of)
      + Place.all.map(place => Step.open(place))
  )
}

// Generated runs meet any one of these only now and then, so each is also tried by itself.
fn upsets(place: Place) -> List<List<Step>> {
  [
    [:shut_down(place)],
    [:reading(:high)],
    [:reading(:high), :set_policy(:high, :usual)],
    [:set_policy(:low, :usual), :set_policy(:even, :usual)],
    [:reading(:low), :set_policy(:low, :usual), :reading(:low), :pause(:short), :reading(:low)],
    [:set_policy(:high, :usual), :reading(:high)],
    [:set_policy(:even, :longer)],
    [:pause(:long), :pause(:short)],
    [:pause(:long), :pause(:short), :restart, :check(place, :brakes), :sign(place, :sue)],
    [:pause(:long), :pause(:short), :replace_token(:sue), :set_layout(:peak_on_valley)],
    [
      :pause(:long),
      :pause(:short),
      :set_policy(:low, :usual),
      :set_policy(:even, :usual),
      :set_clock_back(:large),
    ],
    [
      :pause(:long),
      :pause(:short),
      :set_policy(:low, :usual),
      :set_policy(:even, :usual),
      :set_day_start(:three),
    ],
    [:fault(:lower), :clear_faults],
    [:fault(:spur), :set_layout(:middle_on_spur), :set_layout(:usual), :clear_faults],
    [:set_layout(:peak_on_valley)],
    [:set_layout(:doors_at_lake)],
    [:qualify(:sue, :brief), :pause(:short)],
    [:disqualify(:sue), :qualify(:sue, :years)],
    [:disqualify(:sue), :sign(place, :lea)],
    [:replace_token(:sue)],
    [:revoke_token(:sam), :qualify(:sam, :years)],
    [:set_day_start(:soon), :pause(:long)],
    [:set_day_start(:soon), :shut_down(place), :check(place, :brakes), :pause(:long)],
    [:set_day_start(:three), :pause(:night)],
    [:restart],
    [:set_clock_back(:small)],
    [:set_clock_back(:small), :restart, :reading(:even)],
    [:set_clock_back(:small), :set_clock_back(:small)],
    [:set_clock_back(:small), :restart, :reading(:even), :set_clock_back(:small), :reading(:even)],
    [:set_clock_back(:large), :reading(:even)],
    [:qualify(:sue, :brief), :pause(:short), :shut_down(:middle), :set_clock_back(:small)],
  ]
}

test "each upset does what the diary says, to a station that's ready or open" {
  set_time_limit(5m)
  place = each(Place.peak, Place.lake)
  first = set_day + steps_of(each(Move.get_ready(place), Move.open_up(place)))
  compare(first + each(upsets(place)) + [Step.open(place)] + steps_of(:open_up(place)))
}
