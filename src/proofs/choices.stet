// What the proofs know about pools.
part of choices

pub spec fn Pools.extends(self, earlier: Pools) -> Bool {
  identical(@inventory, earlier.inventory)
    and @items == earlier.items
    and earlier.pools.is_prefix_of(@pools)
}

pub spec fn Pools.knows(self, pool: PoolId) -> Bool { Int(pool) < @pools.size }

pub spec fn Pools.holds(self, pool: PoolId, entry: EntryId) -> Bool {
  @knows(pool) and @pools[Int(pool)].has(entry)
}

// Whether each of `parts` lies within one of `wholes`.
pub spec fn Pools.covers(self, wholes: [PoolId], parts: [PoolId]) -> Bool {
  every part in parts {
    any whole in wholes { is_subset(@pools, part, whole) }
  }
}

spec fn is_subset(pools: [List<EntryId>], part: PoolId, whole: PoolId) -> Bool {
  Int(part) < pools.size
    and Int(whole) < pools.size
    and every entry in pools[Int(part)] { pools[Int(whole)].has(entry) }
}

// Whether all that's in `parts` is directly in one of `folders`.
pub spec fn Pools.encloses(self, folders: [PoolId], parts: [PoolId]) -> Bool {
  every part in parts {
    any above in folders { @is_inside(part, above) }
  }
}

spec fn Pools.is_inside(self, part: PoolId, folders: PoolId) -> Bool {
  @knows(part) and every id: EntryId {
    if @holds(part, id) and @inventory.entries.get(Int(id)) is some(entry) {
      entry.parent is some(parent) and @holds(folders, parent)
    }
  }
}

spec fn Pools.is_answer(self, operation: Operation, answer: PoolId) -> Bool {
  match operation {
    :parents(_) => true
    :dated(pool) | :common(pool, _) | :half(pool) => is_subset(@pools, answer, pool)
    :without(pool, other) => is_subset(@pools, answer, pool)
      and every entry in @pools[Int(answer)] { @knows(other) and not @holds(other, entry) }
    :except(pool, entry) => is_subset(@pools, answer, pool) and not @holds(answer, entry)
    :within(pool, folders) => is_subset(@pools, answer, pool) and @is_inside(answer, folders)
  }
}

spec fn is_ascending(members: [EntryId]) -> Bool {
  every later in 0..members.size {
    every earlier in 0..later { members[earlier] <= members[later] }
  }
}

pub spec fn are_tied(a: EntryId, b: EntryId, inventory: Inventory, items: [Item]) -> Bool {
  Int(a) < inventory.entries.size
    and Int(b) < inventory.entries.size
    and are_twins(inventory.entries[a], inventory.entries[b], items)
}

// Whether the twins of each member are members too.
pub spec fn is_fair(members: [EntryId], inventory: Inventory, items: [Item]) -> Bool {
  every a: EntryId {
    every b: EntryId {
      if are_tied(a, b, inventory, items) { members.has(a) == members.has(b) }
    }
  }
}

pub spec fn Pools.has_twin(self, entry: EntryId) -> Bool {
  any twin: EntryId { are_tied(entry, twin, @inventory, @items) }
}

pub spec fn Sieve.is_for(self, pools: Pools) -> Bool {
  every pool, known in @results { is_subset(pools.pools, known.0, pool) }
}
