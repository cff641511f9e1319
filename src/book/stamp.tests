// A stamp that no module could make, for the tests that break a rule on purpose.
pub fn forged(by: Str, at: Moment, day: Date) -> Stamp { Stamp { by, at, day } }
