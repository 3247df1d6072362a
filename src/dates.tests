// A helper for tests that name days.
import time { Date }

pub fn date(text: Str) -> Date { Date.parse(text) else panic("that's a date") }
