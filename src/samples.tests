// Helpers that the tests share.
import time { Date, YearMonth }

pub fn date(text: Str) -> Date { Date.read(text) else panic("that isn't a date") }

pub fn month(text: Str) -> YearMonth { YearMonth.read(text) else panic("that isn't a month") }
