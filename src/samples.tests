// Helpers that the tests share.
import time { Date }
import ./periods { Period }

pub fn date(text: Str) -> Date { Date.parse(text) else panic("a test's date is wrong") }

// The timetable year 2027, which starts on a Sunday and has two Decembers.
pub fn year_2027() -> Period { Period.between(date("2026-12-13"), date("2027-12-11")) }
