// Compares an inventory's dates with files' modification times, as exactly as they were written.
import zone

// A date from the inventory. It counts minutes or seconds since 1970 on the clock that it names,
// so a local time that happened twice, as the clocks went back, agrees with both occasions.
pub type Stamp =
  | day(Int)
  | local_minute(Int)
  | local_second(Int)
  | utc_minute(Int)
  | utc_second(Int)

// FAT disks and ZIP files round a time to two seconds.
const slack_seconds = 2

// Reads 2019-03-04, 2019-03-04 10:30 or 2019-03-04T10:30:15, where a time may have an offset.
pub fn parse(text: Str) -> Stamp? {
  if text.get(4) != '-' or text.get(7) != '-' { return none }
  parsed = try zone.parse_iso8601(text)
  written = parsed.local_time()
  if text.size == "2019-03-04".size { return :day(written.date.day_number()) }
  if text.get("2019-03-04 10".size) != ':' { return none }

  has_seconds = text.get("2019-03-04 10:30".size) == ':'
  local = written.date.at(written.time).seconds()
  if parsed.offset is some(offset) {
    utc = local - offset
    return if has_seconds { :utc_second(utc) } else { :utc_minute(utc.floor_div(60)) }
  }

  if has_seconds { :local_second(local) } else { :local_minute(local.floor_div(60)) }
}

// A file's modification time, in seconds since 1970 on each clock.
pub type FileDate { utc: Int, local: Int }

pub fn FileDate.new(modified: Moment, archive_zone: zone.Zone) -> FileDate {
  utc = modified.seconds()
  FileDate { utc, local: utc + archive_zone.offset_at(modified).seconds }
}

// A date is compared as exactly as it's written, and a time with seconds may be off by two.
pub spec fn FileDate.agrees_with(self, stamp: Stamp) -> Bool {
  match stamp {
    :day(day) => 0 <= @local - 86_400 * day < 86_400
    :local_minute(minute) => 0 <= @local - 60 * minute < 60
    :utc_minute(minute) => 0 <= @utc - 60 * minute < 60
    :local_second(second) => -2 <= @local - second <= 2
    :utc_second(second) => -2 <= @utc - second <= 2
  }
}

// Returns every inventory date that agrees with this time, so that entries can be looked up.
pub fn FileDate.stamps(self) -> List<Stamp> {
  claim every stamp: Stamp { result.has(stamp) == @agrees_with(stamp) }

  var stamps: List<Stamp> = [
    :day(@local.floor_div(24 * 60 * 60)),
    :local_minute(@local.floor_div(60)),
    :utc_minute(@utc.floor_div(60)),
  ]
  for slack in -slack_seconds..=slack_seconds {
    stamps.push(:local_second(@local + slack))
    stamps.push(:utc_second(@utc + slack))
  }

  stamps
}

// Returns none if the stamp has no time of day. A stamp without seconds is compared by the minute.
pub fn FileDate.seconds_from(self, stamp: Stamp) -> Int? {
  match stamp {
    :day(_) => none
    :local_minute(minute) => 60 * (@local.floor_div(60) - minute).abs()
    :local_second(second) => (@local - second).abs()
    :utc_minute(minute) => 60 * (@utc.floor_div(60) - minute).abs()
    :utc_second(second) => (@utc - second).abs()
  }
}
