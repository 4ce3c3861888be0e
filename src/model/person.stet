// The people who work on the line. The administrator isn't one of them.
import json { Json }

pub type Role = operator | supervisor
pub Role is Json

pub data Person { role: Role, token_hash: Text? }
