// What the proofs know about an item's limits.
part of limits

pub spec fn permits_all(decision: Decision, parts: [PoolId], pools: Pools) -> Bool {
  every pool in parts {
    pools.knows(pool) and every id: EntryId {
      if pools.holds(pool, id) and pools.inventory.entries.get(Int(id)) is some(entry) {
        permits(decision, entry_label(entry))
      }
    }
  }
}

spec fn lies_within(id: EntryId, top: EntryId, inventory: Inventory) -> Bool {
  inventory.entries.get(Int(id)) is some(entry)
    and inventory.entries.get(Int(top)) is some(folder)
    and is_within(entry_label(entry), entry_label(folder))
}

spec fn are_within(parts: [PoolId], top: EntryId, pools: Pools) -> Bool {
  every pool in parts {
    pools.knows(pool) and every id: EntryId {
      if pools.holds(pool, id) { lies_within(id, top, pools.inventory) }
    }
  }
}

pub spec fn Limiter.is_right(self, pools: Pools) -> Bool {
  every top, folders in @subtrees { are_within(folders.parts, top, pools) }
}
