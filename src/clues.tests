import ./helpers { inventory_of, recovery_of }

fn fit_of(item: Str, entry: Str) -> Fit {
  fit(recovery_of(item).items[0], inventory_of(entry).entries[1])
}

expect fit_of("a 5 d1 c1", "a 5 d1 c1")
  == Fit { size: :agrees, name: :agrees, date: :agrees, checksum: :agrees }

expect fit_of("b 6 d2 c2", "a 5 d1 c1")
  == Fit { size: :differs, name: :differs, date: :differs, checksum: :differs }

expect fit_of("#1 5 d1 c1", "a 5") == Fit { size: :agrees }
expect fit_of("#1 5 unread", "a 5 c1") == Fit { size: :agrees }

test "a rival wins exactly if it outweighs the rest, wherever it stands" (
  a: Support,
  b: Support,
  c: Support,
) {
  wins = a.outweighs(b) and a.outweighs(c)
  expect (clear_winner([a, b, c]) == 0) == wins
  expect (clear_winner([b, a, c]) == 1) == wins
  expect (clear_winner([c, b, a]) == 2) == wins
}
