// The tank's own time, which passes in steps of one length.

pub const steps_per_second = 30
pub const step_seconds: F32 = 1.0 / 30.0
