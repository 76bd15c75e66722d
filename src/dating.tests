import ./helpers { inventory_of, recovery_of }

// Returns the setting, and which files still have a date.
fn dated(files: Str, chosen: Dating? = none) -> (Dating, List<Bool>) {
  var recovery = recovery_of(files)
  dating = forget_reset_dates(edit recovery, inventory_of("a 5 d1 c1, b 5 d2, c 6 d3"), chosen)
  (dating, recovery.items.map(item => item.file?.modified is not none))
}

test "dates are taken as kept if one fits an entry of its size" {
  expect dated("1 5 d2, 2 6") == (:kept, [true, true])
  expect dated("1 5 d3, 2 6") == (:lost, [false, false])
}

test "dates that the checksums show to be shifted aren't used" {
  expect dated("1 5 d2 c1, 2 6 d3") == (:lost, [false, false])
  expect dated("1 5 d1 c1, 2 6 d3") == (:kept, [true, true])
}

test "the archivist's choice overrides the guess" {
  expect dated("1 5 d2, 2 6", :mixed) == (:mixed, [true, false])
  expect dated("1 5 d2, 2 6", :lost) == (:lost, [false, false])
  expect dated("1 5, 2 6", :kept) == (:kept, [true, true])
}
