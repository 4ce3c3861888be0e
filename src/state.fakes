// Only this module can build a State, so the other modules' tests start from this.
pub fn empty_state() -> State { State {} }
