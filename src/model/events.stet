// The entries of the permanent record.
import json { Json }
import time { TimeOfDay }
import ./layout { Layout }
import ./names { Name }
import ./person { Role }
import ./wind { Policy, Speed }

pub type Remark = Text
  where not it.is_blank() and it.size <= 4000, "must have 1 to 4,000 bytes of text"

pub data Entry { at: Moment, by: Text, event: Event }

pub type Event =
  | person_added(PersonAdded)
  | token_replaced(AboutPerson)
  | token_revoked(AboutPerson)
  | qualified(Qualified)
  | disqualified(AboutPerson)
  | layout_set(LayoutSet)
  | wind_policy_set(PolicySet)
  | wind_logged(WindLogged)
  | fault_reported(FaultReported)
  | fault_cleared(FaultCleared)
  | day_start_set(DayStartSet)
  | check_done(CheckDone)
  | signed(Signed)
  | opened(Opened)
  | shut_down(ShutDown)

pub Event is Json { tag = :member("kind") }

pub data PersonAdded { person: Name, role: Role }
pub data AboutPerson { person: Name }
pub data Qualified { person: Name, until: Moment }
pub data FaultCleared { section: Name, fault: Int, note: Remark }
pub data CheckDone { station: Name, item: Name }
pub data Signed { station: Name }
pub data Opened { station: Name, signers: (Text, Text), until: Moment }
pub data ShutDown { station: Name, reason: Remark }

// `stopped` is the stations that this closed, or whose checks or signatures it voided. A reading
// also lists those that were closed by a gap, at any anemometer, and haven't been listed yet.
pub data LayoutSet { layout: Layout, stopped: List<Name> }
pub data PolicySet { policy: Policy, stopped: List<Name> }
pub data DayStartSet { starts_at_utc: TimeOfDay, stopped: List<Name> = [] }
pub data WindLogged { anemometer: Name? = none, speed_mps: Speed, gust: Bool, stopped: List<Name> }
pub data FaultReported { section: Name, fault: Int, description: Remark, stopped: List<Name> }

// The same word as "kind" in the event's JSON.
pub table Event.kind(self) -> Str {
  :person_added(_)    => "person_added"
  :token_replaced(_)  => "token_replaced"
  :token_revoked(_)   => "token_revoked"
  :qualified(_)       => "qualified"
  :disqualified(_)    => "disqualified"
  :layout_set(_)      => "layout_set"
  :wind_policy_set(_) => "wind_policy_set"
  :wind_logged(_)     => "wind_logged"
  :fault_reported(_)  => "fault_reported"
  :fault_cleared(_)   => "fault_cleared"
  :day_start_set(_)   => "day_start_set"
  :check_done(_)      => "check_done"
  :signed(_)          => "signed"
  :opened(_)          => "opened"
  :shut_down(_)       => "shut_down"
}

// The stations in whose own records this event belongs.
pub fn Event.stations(self) -> List<Name> {
  match self {
    :check_done(check) => [check.station]
    :signed(signed) => [signed.station]
    :opened(opened) => [opened.station]
    :shut_down(shutdown) => [shutdown.station]
    :layout_set(change) => change.stopped
    :wind_policy_set(change) => change.stopped
    :day_start_set(change) => change.stopped
    :wind_logged(reading) => reading.stopped
    :fault_reported(report) => report.stopped
    :person_added(_)
      | :token_replaced(_)
      | :token_revoked(_)
      | :qualified(_)
      | :disqualified(_)
      | :fault_cleared(_) => []
  }
}

test "an event is indexed by the kind that its JSON shows" (event: Event) {
  expect json.encode(event).starts_with("\{\"kind\":\"{event.kind()}\"")
}
