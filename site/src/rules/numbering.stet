// The storms are numbered, and so are each paint's rounds. They have the same range, so that a
// Logbook can hold either.

pub type RainbowNumber = Int where 1 <= it <= 999_999
