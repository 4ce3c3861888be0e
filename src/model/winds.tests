import json

const nine_oclock = Moment.from_seconds(1_803_891_600)
const five_past = nine_oclock + 5m
const usual = Policy { limit_mps: 15, calm_minutes: 5 }

// The hut depends on the valley alone, and the shed on the depot, which depends on nothing.
const mountain = `
  {
    "sections": ["lower", "upper"],
    "stations": {
      "valley": { "sections": ["lower"], "stations": ["depot"], "checklist": ["brakes"] },
      "peak": { "sections": ["upper"], "stations": ["valley"], "checklist": ["brakes"] },
      "hut": { "sections": [], "stations": ["valley"], "checklist": ["brakes"] },
      "depot": { "sections": [], "stations": [], "checklist": ["brakes"] },
      "shed": { "sections": [], "stations": ["depot"], "checklist": ["brakes"] }
    },
    "anemometers": {
      "base": { "sections": ["lower"] },
      "summit": { "sections": ["upper"], "limit_mps": 12 }
    }
  }
  `

fn layout_from(text: Str) -> Layout { json.try_decode<Layout>(text) else panic("that's a layout") }

fn no_winds() -> Winds {
  Winds { line: Wind.new(), anemometers: Frozen.of(Map()), watchers: Frozen.of(Map()) }
}

fn Winds.after(self, name: Name, at: Moment, speed_mps: wind.Speed = 4) -> Winds {
  @with_reading(name, Reading { at, speed_mps })
}

fn calm_winds() -> Winds {
  layout = layout_from(mountain)
  var winds = no_winds().with_layout(layout, Layout.empty()).with_policy(usual, layout)
  for at in [nine_oclock, five_past] { winds = winds.after("base", at).after("summit", at) }
  winds
}

// The conditions of base and summit.
fn Winds.both(self, now: Moment = five_past) -> List<Condition> {
  @conditions("peak", now).values()
}

test "a station relies on the anemometers of its sections, or on all if it has none" {
  winds = calm_winds()
  expect winds.conditions(each("valley", "hut"), five_past).keys() == ["base"]
  expect winds.conditions(each("peak", "depot", "shed"), five_past).keys() == ["base", "summit"]
}

test "a station has the worst condition of its anemometers" {
  later = five_past + 11m
  winds = calm_winds().after("base", five_past + 5m)
  expect winds.condition("valley", later) == :calm and winds.condition("peak", later) == :stale
  expect winds.after("base", later, 16).condition("peak", later) == :gust
  expect winds.after("summit", later).condition("peak", later) == :settling
}

test "with no policy an anemometer has no limit, and the first policy judges its latest reading" {
  layout = layout_from(mountain)
  winds = no_winds().with_layout(layout, Layout.empty()).after("summit", five_past, 13)
  expect winds.both() == [:no_policy, :no_policy] and not winds.has_gust("peak")
  expect winds.with_policy(usual, layout).both() == [:stale, :gust]
}

fn with_limit(limit: Str) -> Layout { layout_from(mountain.replace("12", limit)) }

test "only a limit that's lower than the one in force restarts the count" {
  (limit, expected) = each(
    ("12", Condition.calm),
    ("99", Condition.calm),
    ("11.99", Condition.settling),
    ("4", Condition.settling),
    ("3.99", Condition.gust),
  )
  winds = calm_winds().with_layout(with_limit(limit), layout_from(mountain))
  expect winds.both() == [:calm, expected]

  high = calm_winds().with_layout(with_limit("99"), layout_from(mountain))
  expect high.with_layout(with_limit("15"), with_limit("99")).both() == [:calm, :calm]
}
