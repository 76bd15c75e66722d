import ./helpers { decide, inventory_of, recovery_of }

// Which of a set's pools an entry is in.
type Part = absent | first | second

fn choices_of(edit pools: Pools, parts: [Part]) -> Choices {
  ids = List.filled_by(parts.size, at => EntryId(at))
  made = [Part.first, Part.second].map(part => pools.add(ids.filter(id => parts[Int(id)] == part)))
  pools.union(made)
}

test "each operation agrees with plain lists" (left: [Part; 10], right: [Part; 10]) {
  inventory = inventory_of("x/a 1, y/a 1, x/b 1, x/z/a 1, y/b 1, c 1")
  var pools = Pools(inventory, []), sieve = Sieve()
  a = choices_of(edit pools, left)
  b = choices_of(edit pools, right)
  in_a = pools.entries(a).sorted()
  in_b = pools.entries(b)

  // The second time, the answers are remembered ones.
  for _ in 0..2 {
    common = pools.common(a, b)
    expect pools.entries(common).sorted() == in_a.filter(id => in_b.has(id))
    within = pools.within(a, b)
    expect pools.entries(within).sorted()
      == in_a.filter(id => inventory.entries[id].parent is some(parent) and in_b.has(parent))
    parents = pools.parents(a)
    expect pools.entries(parents).sorted()
      == Set.of(in_a.filter_map(id => inventory.entries[id].parent)).keys().sorted()
    (kept, dropped) = pools.sift(a, edit sieve, id => in_b.has(id))
    expect pools.entries(kept).sorted() == in_a.filter(id => in_b.has(id))
    expect if dropped is some(id) { in_a.has(id) and not in_b.has(id) } else { kept == a }
  }
}

test "however finely the pools are split, a `not` takes out just its own entry" (
  parts: [Part; 10],
  is_named: [Bool; 9],
  is_own: [Bool; 9],
) {
  inventory = inventory_of(List.filled_by(9, at => "e{at} 1").join(","))
  var recovery = recovery_of("1 1")
  named = List.filled_by(9, at => at).filter(at => is_named[at])
  decide(named.map(at => "1 not e{at}").join(","), inventory, edit recovery)
  var pools = Pools(inventory, recovery.items, copy_budget: each(0, 15, 1000))
  var left = choices_of(edit pools, parts), expected = pools.entries(left).sorted()
  for at in named.filter(each_named => is_own[each_named]) {
    left = pools.except(left, EntryId(at + 1))
    expected.retain(id => Int(id) != at + 1)
    expect pools.entries(left).sorted() == expected and left.size == expected.size
  }
}
