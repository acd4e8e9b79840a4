// The times that every command goes by. A save has settled once it has been quiet for `settle`.

pub const default_settle = 3s

// How long a file may keep changing before it's restless.
pub fn patience_for(settle: Duration) -> Duration { settle * 10 }

// How long a restless slot has to be quiet before it's copied.
pub fn pause_for(settle: Duration) -> Duration { settle / 10 }
