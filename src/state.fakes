// For a test that has no store.
pub fn empty_state() -> State { State {} }
