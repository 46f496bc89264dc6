// Phrases that several screens use.
import locale
import ../../src/account { Byline }

pub fn byline(line: Byline) -> Text { "{line.name}, {locale.date_time(line.at)}" }

pub fn days(count: Int) -> Text { "{count.with_noun("day", "days")}" }
