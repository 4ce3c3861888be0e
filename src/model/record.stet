// The entries of the permanent record.
import json { Json }
import ./names { Name }
import ./person { Role }

pub data Entry { at: Moment, by: Text, event: Event }

pub type Event = person_added(PersonAdded)
pub Event is Json { tag = :member("kind") }

pub data PersonAdded { person: Name, role: Role }

// The same word as "kind" in the event's JSON.
pub table Event.kind(self) -> Str { :person_added(_) => "person_added" }
