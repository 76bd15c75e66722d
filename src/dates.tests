import time

fn in_berlin(modified: Str) -> FileDate {
  berlin = zone.parse_posix("CET-1CEST,M3.5.0,M10.5.0/3") else panic("that's a zone")
  FileDate(time.parse(modified) else panic("that's a time"), berlin)
}

fn agrees_in_berlin(written: Str, modified: Str) -> Bool {
  in_berlin(modified).stamps().has(parse(written) else panic("that's a date"))
}

test "a day is the archive's own day" {
  expect agrees_in_berlin("2019-03-04", "2019-03-03T23:00:00Z")
  expect agrees_in_berlin("2019-03-04", "2019-03-04T22:59:59Z")
  expect not agrees_in_berlin("2019-03-04", "2019-03-04T23:00:00Z")
  expect agrees_in_berlin("1969-12-31", "1969-12-31T12:00:00Z")
}

test "a minute covers its seconds" {
  expect agrees_in_berlin("2019-03-04 10:30", "2019-03-04T09:30:59Z")
  expect not agrees_in_berlin("2019-03-04 10:30", "2019-03-04T09:31:00Z")
}

test "a second may be off by two" {
  second = each(10..=20)
  expect agrees_in_berlin("2019-03-04T10:30:15", "2019-03-04T09:30:{second}Z")
    == (13 <= second <= 17)
}

test "an offset overrides the zone" {
  expect agrees_in_berlin("2019-03-04T10:30:15Z", "2019-03-04T10:30:15Z")
  expect agrees_in_berlin("2019-03-04 10:30-05:00", "2019-03-04T15:30:15Z")
  expect not agrees_in_berlin("2019-03-04T10:30:15Z", "2019-03-04T09:30:15Z")
}

test "a time that happened twice agrees with both occasions" {
  expect agrees_in_berlin("2019-10-27 02:30", each("2019-10-27T00:30:00Z", "2019-10-27T01:30:00Z"))
}

test "a distance is measured on the stamp's clock, as exactly as it's written" {
  (written, seconds) = each(
    ("2019-03-04", none),
    ("2019-03-04 11:30", some(3600)),
    ("2019-03-04 11:30:00", some(3585)),
    ("2019-03-04 08:30Z", some(3600)),
    ("2019-03-04 08:30:00Z", some(3615)),
  )
  expect in_berlin("2019-03-04T09:30:15Z").seconds_from(try parse(written)) == seconds
}

test "other spellings are refused" {
  expect parse(each("", "4/3/2019", "20190304", "2019-02-30", "2019-03-04T10", "2019-W10-1"))
    is none
}
