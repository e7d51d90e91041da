// Times and sound levels. Both are whole numbers inside the program, so nothing depends on how
// floats round.
import cli
import time

// These are the ends of the years 0 to 9999, which are all that RFC 3339 can write.
pub const first_second = -62_167_219_200
pub const last_second = 253_402_300_799

// Seconds since the start of 1970, in UTC.
pub type Second = Int where first_second <= it <= last_second

// A sound level in tenths of a decibel. The range is far wider than any sound in air.
pub type Level = Int where -9999 <= it <= 9999

// How far a reconstructed level may be from the reading, in tenths of a decibel.
pub type Tolerance = Int where 0 <= it <= 9999

// A level plus or minus a tolerance.
pub type Bound = Int where -max_bound <= it <= max_bound
pub const max_bound = 19_998

pub type Decibels = Decimal(1)

// A leap second has no Second of its own, so it's read as the one after it.
pub fn parse_time(text: Str) -> Second? { to_second(try time.parse(text)) }

pub fn is_leap_second(text: Str) -> Bool { text.split(':').get(2)?.starts_with("60") else false }

// Returns none for a moment that isn't on a whole second.
pub fn to_second(moment: Moment) -> Second? {
  if moment.micros() % 1_000_000 != 0 { return none }
  Second.of(moment.seconds())
}

pub fn time_text(second: Second) -> Text { "{time.Timestamp.of(Moment.from_seconds(second))}" }

data DurationOption { value: Duration }

DurationOption is cli.Cli

// Reads a duration just as an option's is read. time.parse_duration would round 1.0000001s to 1s.
pub fn parse_duration(text: Str) -> Duration? {
  option = cli.parse<DurationOption>("noise", ["--value={text}"]) catch _ { return none }
  option.value
}

pub fn parse_level(text: Str) -> Level? { Level.of((try Decibels.read(text)).units) }

// Whether a level is written like 88.1, and so isn't just the start of another one. 88 could be the
// start of 88.1, and 8.8 of 8.81e1.
pub fn is_written_in_full(level: Str) -> Bool {
  (whole, some(fraction)) = level.cut('.') else return false
  whole.bytes.count(byte => byte.is_digit()) >= 2 and fraction.parse_digits(10) is not none
}

pub fn parse_tolerance(text: Str) -> Tolerance? { Tolerance.of((try Decibels.read(text)).units) }

pub fn decibels_text(tenths: Int) -> Text { Decibels.units(tenths).text() }
