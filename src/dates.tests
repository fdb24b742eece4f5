import time { Date }

// Returns a date in March 2027, when the model's league plays and each scene begins.
pub fn march(day: Int) -> Date { Date.of(2027, 3, day) else panic("not a day in March") }
