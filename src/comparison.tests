// Runs generated steps on the server and on a slow, plain model, and compares them. The model is
// written from SPEC.md and NOTES.md. It keeps only a diary, and reads that back to answer anything.
import server/scenarios { kill, move_clock, start }
import ./scenes {
  admin, clear, log_wind, opens, qualify_until, report, set_up_line, shuts_down, signs, hire_signer,
  with_server,
}

type Place = middle | peak | lake
type Section = lower | upper | spur
type Signer = sue | sam | lea

type Step =
  | check(Place)
  | sign(Place, Signer)
  | open(Place)
  | shut_down(Place)
  | reading(is_gust: Bool)
  | fault(Section)
  | clear_faults
  | set_qualified(Signer, Bool)
  | pause(Pause)
  | restart

table Pause | minutes: Int {
  short     | 3
  long      | 8
  night     | 900
}

table rests_on(place: Place, section: Section) -> Bool {
  :middle or :peak | :lower => true
  :peak            | :upper => true
  :lake            | :spur  => true
  _                | _      => false
}

// The steps that were accepted, each with its minute of the first day. No pauses add up to just 2
// or just 10 minutes, so the moments that the requests take can't change an answer.
type Diary { lines: List<(Int, Step)> = [], minute: Int = 9 * 60 }

// Whether `step` was taken today, with nothing since that voids it.
fn Diary.stands(self, place: Place, step: Step) -> Bool {
  for at, (minute, taken) in reverse @lines {
    if minute / 1440 != @minute / 1440 { return false }
    if taken == step { return true }
    is_voided = match taken {
      :shut_down(other) => other == place
      :fault(section) => rests_on(place, section)
      :reading(true) => step is not :check(_)
        or Diary { lines: copy @lines[..at], minute }.stands(place, :open(place))
      else => false
    }

    if is_voided { return false }
  }

  false
}

fn Diary.is_blocked(self, place: Place) -> Bool {
  for (_, step) in reverse @lines {
    if step is :clear_faults { return false }
    if step is :fault(section) and rests_on(place, section) { return true }
  }

  false
}

fn Diary.is_calm(self) -> Bool {
  var later = @minute, latest: Int? = none
  for (minute, step) in reverse @lines {
    :reading(is_gust) = step else continue
    if is_gust or later - minute > 10 { return false }
    if (latest else minute) - minute >= 2 { return true }
    later = minute
    latest = latest else minute
  }

  false
}

fn Diary.is_qualified(self, signer: Signer) -> Bool {
  for (_, step) in reverse @lines {
    if step is :set_qualified(who, is_qualified) and who == signer { return is_qualified }
  }

  true
}

fn Diary.allows(self, step: Step) -> Bool {
  match step {
    :check(place) => not @is_blocked(place) and not @stands(place, step)
    :sign(place, signer) => @is_ready(place)
      and @is_qualified(signer)
      and not @stands(place, step)
      and not @stands(place, :open(place))
    :open(place) => @stands(place, step)
      or (@is_ready(place)
        and Signer.all.count(
          signer => @is_qualified(signer) and @stands(place, :sign(place, signer))
        ) >= 2)
    else => true
  }
}

fn Diary.is_ready(self, place: Place) -> Bool {
  not @is_blocked(place) and @stands(place, :check(place)) and @is_calm()
}

// Single steps seldom get as far as opening, so a move may be the whole morning's routine.
type Move = one(Step) | get_ready(Place) | open_up(Place)
type Moves = List<Move> where it.size <= 14

fn steps_of(move: Move) -> List<Step> {
  match move {
    :one(step) => [step]
    :get_ready(place) => [
      :reading(false),
      :pause(:short),
      :reading(false),
      :check(place),
      :sign(place, :sue),
      :sign(place, :sam),
    ]
    :open_up(place) => steps_of(:get_ready(place)) + [Step.open(place)]
  }
}

test "the server agrees with a plain diary" (moves: Moves) with scenarios {
  set_time_limit(5m)
  with_server(() => {
    crew = set_up_line()
    (oli, fitter) = (crew.oli, hire_signer("fitter"))
    signers = [crew.sue, crew.sam, hire_signer("lea")]
    var diary = Diary {}, reports = List<scenarios.Reply>()

    // Whatever has happened, each run ends by trying to open every station.
    for step in moves.flat_map(steps_of) + Place.all.map(place => Step.open(place)) {
      status = match step {
        :check(place) => oli.post("/stations/{place.name}/checks/brakes", "").status()
        :sign(place, signer) => signs(signers[Int(signer)], place.name).status()
        :open(place) => opens(oli, place.name).status()
        :shut_down(place) => shuts_down(oli, place.name).status()
        :reading(is_gust) => log_wind(oli, if is_gust { 16 } else { 15 }).status()
        :set_qualified(signer, true) => qualify_until(signer.name, "2030-01-01T00:00:00Z").status()
        :set_qualified(signer, false) =>
          admin().delete("/people/{signer.name}/qualification").status()
        :fault(section) => {
          reports.push(report(oli, section.name))
          reports[reports.size - 1].status()
        }
        :clear_faults => {
          while reports.pop() is some(reported) { expect clear(fitter, reported).status() == 201 }
          200
        }
        :pause(pause) => {
          move_clock(1m * pause.minutes)
          diary.minute += pause.minutes
          200
        }
        :restart => {
          kill()
          start([])
          200
        }
      }

      if diary.allows(step) {
        expect status is 200 | 201
        diary.lines.push((diary.minute, step))
      } else {
        expect status is 403 | 409
      }

      listed = oli.get("/stations")
      for index, place in Place.all {
        expect listed.text_at("stations.{index + 1}.station") == place.name
        expect listed.json_at("stations.{index + 1}.open") == "{diary.stands(place, :open(place))}"
      }
    }
  })
}
