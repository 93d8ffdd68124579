import time { Date, YearMonth }

pub fn date(text: Str) -> Date { Date.parse(text) else panic("a test's date is valid") }

pub fn month(text: Str) -> YearMonth { YearMonth.parse(text) else panic("a test's month is valid") }
