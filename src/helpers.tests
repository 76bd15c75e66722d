// Builds inventories and recoveries from a short notation, as in "news/a.wav 10 d3 c1, empty/".
// That's a file of 10 bytes, modified on day 3, whose checksum is 1, and an empty folder.
// "d3 t90" is 90 minutes into day 3.
import time
import zone
import ./checksum
import ./dates { FileDate }
import ./dating { DateJudgment, Dating }
import ./decisions
import ./deduction { Deduction }
import ./inventory { Inventory }
import ./recovery { Found, Naming, Recovery }

data Row {
  path: Text,
  size: Int? = none,
  day: Int? = none,
  minutes: Int? = none,
  sum: Int? = none,
  is_unread: Bool = false,
}

fn rows(notation: Str) -> List<Row> {
  notation.split(',').filter_map(part => {
    words = part.words().list()
    var row = Row { path: try words.first() }
    for word in words[1..] {
      if word == "unread" {
        row.is_unread = true
      } else if word.strip_prefix("d") is some(day) {
        row.day = day.to_int()
      } else if word.strip_prefix("t") is some(minutes) {
        row.minutes = minutes.to_int()
      } else if word.strip_prefix("c") is some(sum) {
        row.sum = sum.to_int()
      } else {
        row.size = word.to_int()
      }
    }

    row
  })
}

fn Row.modified(self) -> Moment {
  time.Date.from_day_number(@day else 9999).start_of_day() + 1m * (@minutes else 0)
}

pub fn inventory_of(notation: Str) -> Inventory {
  var text = "path,size,modified,checksum\n"
  for row in rows(notation) {
    size = row.size.map(bytes => "{bytes}") else ""
    var date = row.day.map(day => "{time.Date.from_day_number(day)}") else ""
    if row.minutes is not none { date = "{row.modified()}" }
    sum = row.sum.map(number => "cksum:{number}") else ""
    text.add("{row.path},{size},{date},{sum}\n")
  }

  inventory.parse(text).0
}

// Unless it says otherwise, a file has the day of the recovery, 9999, and the checksum 0. One
// that's "unread" has no checksum.
pub fn recovery_of(notation: Str) -> Recovery {
  var listing = Map<Text, Found?>()
  for row in rows(notation) {
    for at, byte in row.path.bytes {
      if byte == '/' { listing[row.path.first_bytes(at)] = none }
    }

    size = row.size else continue
    var found = Found { size, modified: FileDate(row.modified(), zone.Zone.new_utc()) }
    if not row.is_unread {
      found.checksums.push(checksum.parse("cksum:{row.sum else 0}") else panic("that's a checksum"))
    }

    listing[row.path] = found
  }

  Recovery(listing.map((path, file) => (path, file)), Naming {})
}

// Takes decisions as in "1 is x/a, 2 unlisted". The first is on line 2.
pub fn decisions_csv(notation: Str) -> Text {
  var text = "recovered,verdict,entry\n"
  for row in notation.split(',') {
    words = row.words().list()
    if not words.is_empty() { text.add("{words[0]},{words[1]},{words.get(2) else ""}\n") }
  }

  text
}

pub fn decide(notation: Str, listed: Inventory, edit recovery: Recovery) {
  decisions.attach(decisions.parse(decisions_csv(notation)).0, listed, edit recovery)
  decisions.check_checksums(recovery, listed)
}

// Takes the notation of an inventory, a recovery and decisions through the survey's own steps.
pub fn with_deduction<T: Owned>(
  listed: Str,
  recovered: Str,
  dates: Dating?,
  heard: Str,
  use: fn(DateJudgment, Deduction) -> T,
) -> T {
  inventory = inventory_of(listed)
  var recovery = recovery_of(recovered)
  decide(heard, inventory, edit recovery)
  judgment = dating.judge_dates(edit recovery, inventory, dates)
  use(judgment, deduction.deduce(inventory, recovery))
}
