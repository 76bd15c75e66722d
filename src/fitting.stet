// How well an item fits its candidates.
part of deduction

fn Deduction.fit(self, id: ItemId, entry: EntryId) -> Fit {
  clues.fit(@recovery.items[id], @inventory.entries[entry])
}

fn Deduction.support(self, id: ItemId, entry: EntryId) -> Support {
  @fit(id, entry).support(folder: @footing(id) is :backed)
}

// Takes a pool of the item's own shortlist, or any part of one. All of its entries fit the item in
// the same way, so the first stands for the rest, however many there are.
fn Deduction.pool_fit(self, id: ItemId, pool: PoolId) -> Fit { @fit(id, @pools.members(pool)[0]) }

// How well the item fits each pool of `choices`.
fn Deduction.fits(self, id: ItemId, choices: Choices) -> List<(PoolId, Support)> {
  claim every fit in result { choices.parts.has(fit.0) }

  choices.parts.map(pool => (pool, @pool_fit(id, pool).support(folder: @footing(id) is :backed)))
}

// Whether the item has a candidate that it can only be if the recovery reset its date.
fn Deduction.may_be_newer(self, id: ItemId) -> Bool {
  @recovery.items[id].has_odd_date()
    and @lists[id].choices.parts.any(pool => @pool_fit(id, pool).may_be_newer())
}

// Whether the item is an empty file, with a candidate whose name and date it both lacks.
fn Deduction.may_be_emptied(self, id: ItemId) -> Bool {
  @recovery.items[id].is_empty_file() and @lists[id].choices.parts.any(pool => {
    support = @pool_fit(id, pool).support()
    not support.name and not support.date
  })
}
