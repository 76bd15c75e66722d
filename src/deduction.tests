import ./dating
import ./helpers { inventory_of, recovery_of }

// Writes "1=a" for a firm match, "1?a|b" for candidates, and "1?" for an item that has none.
fn outcome(listed: Str, recovered: Str) -> Text {
  inventory = inventory_of(listed)
  var recovery = recovery_of(recovered)
  _ = dating.forget_reset_dates(edit recovery, inventory, none)
  deduction = deduce(inventory, recovery)
  var words = List<Text>()
  for id: ItemId, item in recovery.items {
    paths = deduction.pools.entries(deduction.lists[id].choices)
      .map(entry => inventory.entries[entry].path)
    sign = if deduction.matches.by_item.has(id) { "=" } else { "?" }
    words.push("{item.path}{sign}{paths.sorted().join("|")}")
  }

  words.join(" ")
}

test "any one clue can single out an entry" {
  expect outcome("a 5, b 6", "1 6, 2 7") == "1=b 2?"
  expect outcome("a 5, b 5", "b 5") == "b=b"
  expect outcome("a 5 d1, b 5 d2", "1 5 d2") == "1=b"
  expect outcome("a 5 c1, b 5 c2", "1 5 c2") == "1=b"
}

test "a conflicting checksum rules out an otherwise perfect match" {
  expect outcome("a 5 d1 c1", "a 5 d1 c2") == "a?"
}

test "a checksum that couldn't be checked leaves the match open" {
  expect outcome("a 5 d1 c1", "a 5 d1 unread") == "a?a"
}

test "a checksum outweighs a changed name or date" {
  expect outcome("a 5 d1 c1, b 6 d2", "2 6 d2, renamed 5 d7 c1") == "2=b renamed=a"
}

test "equal fits stay candidates, on either side" {
  expect outcome("a 5, b 5", "1 5") == "1?a|b"
  expect outcome("a 5, b 5", "1 5, 2 5") == "1?a|b 2?a|b"
  expect outcome("a 5", "1 5, 2 5") == "1?a 2?a"
  expect outcome("a 5 c1", "1 5 c1, 2 5 c1") == "1?a 2?a"
}

test "a rival with fewer clues loses" { expect outcome("a 5", "1 5, a 5") == "1? a=a" }

test "one match leads to the next" {
  expect outcome("a 5, b 5 d1, c 5 d1 c3", "1 5 d1, 2 5 d1 c3, a 5") == "1=b 2=c a=a"
}
