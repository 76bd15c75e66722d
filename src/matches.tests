import ./helpers { inventory_of, recovery_of }

test "an item and an entry are each matched once" {
  inventory = inventory_of("a 5, b 5")
  recovery = recovery_of("1 5, 2 5")
  var matches = Matches(recovery.items, inventory.entries)
  expect matches.add(ItemId(0), EntryId(1))
  expect not matches.add(ItemId(1), EntryId(1)) and not matches.add(ItemId(0), EntryId(2))
  expect matches.add(ItemId(1), EntryId(2))
}

test "a match needs the entry's kind, size and checksum" {
  inventory = inventory_of("a 5 c1")
  recovery = recovery_of("1 5 c1, 2 5 c2, 3 5 unread, 4 6 c1, 5/")
  expect recovery.items.map(item => is_verified(item, inventory.entries[1]))
    == [true, false, false, false, false]
}

test "a match whose date differs needs the entry's checksum" {
  inventory = inventory_of("a 5 d1, b 5 d2, c 5 d2 c1, d 5")
  file = recovery_of("1 5 d1 c1").items[0]
  expect inventory.entries[1..].map(entry => is_verified(file, entry)) == [true, false, true, true]
}
