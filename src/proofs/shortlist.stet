// What the proofs know about a catalog.
part of shortlist

// Whether no entry in these pools conflicts with the item's size or checksum.
spec fn fits_clues(pools: Pools, parts: [PoolId], item: Item) -> Bool {
  every pool in parts {
    pools.knows(pool) and every id: EntryId {
      if pools.holds(pool, id) {
        pools.inventory.entries.get(Int(id)) is some(entry) and may_be(item, entry)
      }
    }
  }
}

spec fn has_size(inventory: Inventory, id: EntryId, size: Int?) -> Bool {
  inventory.entries.get(Int(id)) is some(entry) and entry.file?.size == size
}

spec fn is_under(entry: Entry, heading: Heading) -> Bool {
  has_date = match heading.date {
    :any_date => true
    :undated => entry.file?.modified is none
    :on(stamp) => entry.file?.modified == stamp
  }

  has_date
    and has_sum(entry, heading.sum)
    and if heading.name is some(name) { name == entry.name() }
}

spec fn has_sum(entry: Entry, key: SumKey) -> Bool {
  match key {
    :unsummed => entry.file?.checksum is none
    :summed => entry.file?.checksum is not none
    :equal(sum) => entry.file?.checksum == sum
  }
}

spec fn Catalog.has(self, heading: Heading, id: EntryId) -> Bool {
  @shelves.get(heading) is some(shelf) and shelf.members.has(id)
}

spec fn Catalog.has_no_pools(self) -> Bool {
  every _, shelf in @shelves { shelf.pool is none }
}

// Whether the catalog has just these entries, each under all of its headings.
spec fn Catalog.has_filed(self, filed: [EntryId], inventory: Inventory) -> Bool {
  @has_no_pools() and every heading: Heading {
    every id: EntryId {
      @has(heading, id)
        == (filed.has(id)
          and inventory.entries.get(Int(id)) is some(entry)
          and is_under(entry, heading))
    }
  }
}

spec fn belongs(inventory: Inventory, id: EntryId, size: Int?, key: SumKey) -> Bool {
  has_size(inventory, id, size) and has_sum(inventory.entries[id], key)
}

spec fn all_belong(pools: Pools, pool: PoolId, size: Int?, key: SumKey) -> Bool {
  pools.knows(pool) and every id: EntryId {
    if pools.holds(pool, id) { belongs(pools.inventory, id, size, key) }
  }
}

spec fn are_filed_under(pools: Pools, parts: [PoolId], size: Int?, keys: [SumKey]) -> Bool {
  every pool in parts {
    any key in keys { all_belong(pools, pool, size, key) }
  }
}

// Each shelf has only entries of the catalog's size, and of its heading's checksum. It parts no
// twins, unless its name is one that no item will ask for.
spec fn Catalog.is_right(self, pools: Pools) -> Bool {
  every heading, shelf in @shelves {
    (every id in shelf.members { belongs(pools.inventory, id, @size, heading.sum) })
      and (if shelf.pool is some(pool) { all_belong(pools, pool, @size, heading.sum) })
      and ((heading.name is some(name) and not is_kept(name, pools.items))
        or is_fair(shelf.members, pools.inventory, pools.items))
  }
}
