// A time that an editor gives, which is in UTC and to the minute.
import time

// Reads one such as 2027-03-05T12:00, and gives that minute's start.
pub fn parse_minute(text: Str) -> Moment? { time.parse("{text}:00Z") }

expect parse_minute("2027-03-05T12:01") == time.parse("2027-03-05T12:01:00.000Z")
expect parse_minute(each("2027-02-30T12:00", "2027-03-05T24:00", "2027-03-05T12:60")) is none
expect parse_minute(each("", "2027-03-05", "2027-03-05T12:00:30", "2027-03-05T12:00+01")) is none
