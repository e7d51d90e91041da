test "a time may have any offset, but no fraction" {
  expect parse_time("1970-01-01T00:01:00Z") == 60
  expect parse_time("1970-01-01T01:01:00+01:00") == 60
  expect parse_time("1969-12-31T23:59:59.000Z") == -1
  expect parse_time(each("1970-01-01T00:01:00.5Z", "1970-01-01T00:01:00", "60", "")) is none
}

test "a time has to be in the years 0 to 9999" {
  expect time_text(first_second) == "0000-01-01T00:00:00Z"
  expect time_text(last_second) == "9999-12-31T23:59:59Z"
  expect parse_time(each("0000-01-01T00:00:00+01:00", "9999-12-31T23:59:59-01:00")) is none
}

test "a time reads back" (second: Second) { expect parse_time(time_text(second)) == second }

test "a level is in whole tenths, and is never rounded" {
  expect parse_level("55") == 550
  expect parse_level("55.30") == 553
  expect parse_level("-0.5") == -5
  expect parse_level(each("55.34", "1000", "NaN", "")) is none
}

test "a level reads back" (level: Level) { expect parse_level(decibels_text(level)) == level }

test "a tolerance can be zero, but not negative" {
  expect parse_tolerance("0") == 0
  expect parse_tolerance("-0.1") is none
}
