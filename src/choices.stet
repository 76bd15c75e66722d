// Sets of candidate entries.
//
// An archive can hold 100,000 one-hour recordings of exactly one size, and a list of them for each
// recovered file wouldn't fit in memory. So a set is made of a few pools, which are shared and
// never change, and an operation on a pool is only worked out once.
part proofs/choices

import ./inventory { EntryId, Inventory }
import ./promises { are_twins }
import ./recovery { Item }

pub type PoolId = index of Pools.pools

// The pools in `parts` aren't empty, and don't overlap.
pub type Choices { pub readonly parts: List<PoolId> = [], pub readonly size: Int = 0 }

pub fn Choices.new() -> Choices { Choices {} }

type Operation =
  | parents(PoolId)
  | dated(PoolId)
  | common(PoolId, PoolId)
  | without(PoolId, PoolId)
  | except(PoolId, EntryId)
  | half(PoolId)  // the later half of those that some `not` names
  | within(PoolId, folders: PoolId)

pub type Pools {
  pub readonly inventory: read Inventory,
  pub readonly items: ProofOnly<List<Item>>,  // Their names decide which entries are twins.
  pools: List<List<EntryId>> = [],            // Each is in ascending order.
  results: Map<Operation, PoolId> = Map(),
  ruled_out: Set<EntryId>,  // Some `not` names each of these.
  max_copy: Int,            // A larger pool isn't copied for the sake of one `not`.
}
  claim every members in @pools {
    is_ascending(members) and is_fair(members, @inventory, @items)
  }
  claim every operation, answer in @results { @is_answer(operation, answer) }
  claim every entry in @ruled_out { not @has_twin(entry) }
  claim every method { @extends(old self) }

// The `not`s may copy about `copy_budget` entries between them. That affects no verdict, but a pool
// that's split to save copying is listed in another order.
pub fn Pools.new(inventory: Inventory, items: [Item], copy_budget: Size = 1_000_000) -> Pools {
  named = items.flat_map(item => item.named_entries(:other_than, inventory))
  Pools {
    inventory,
    items: proof_only(items),
    ruled_out: Set.of(named),
    max_copy: 1 + copy_budget / (1 + named.size),
  }
}

pub fn Pools.add(edit self, take members: List<EntryId>) -> PoolId {
  require members.is_sorted()
  proved require is_fair(members, @inventory, @items)
  claim @knows(result)
    and every entry: EntryId { @holds(result, entry) == (old members).has(entry) }

  @pools.push(members)
  PoolId(@pools.size - 1)
}

pub fn Pools.members(self, pool: PoolId) -> [EntryId] { @pools[pool] }

// The pools mustn't overlap.
pub fn Pools.union(self, parts: [PoolId]) -> Choices {
  claim every pool in result.parts { parts.has(pool) }

  Choices {
    parts: parts.filter(pool => not @pools[pool].is_empty()),
    size: parts.sum(pool => @pools[pool].size),
  }
}

pub fn Pools.only(self, choices: Choices) -> EntryId? {
  claim if result is some(entry) { not @has_twin(entry) }

  if choices.size != 1 { return none }
  if choices.parts is [pool] and @pools[pool] is [entry] { entry } else { none }
}

pub fn Pools.first_entries(self, choices: Choices, limit: Size) -> List<EntryId> {
  claim every entry in result {
    any pool in choices.parts { @holds(pool, entry) }
  }

  claim result.size == limit or every pool in choices.parts {
    every entry: EntryId {
      if @holds(pool, entry) { result.has(entry) }
    }
  }

  claim result.size == limit or is_fair(result, @inventory, @items)

  var entries = choices.parts.flat_map(pool => @pools[pool].first_items(limit).list())
  entries.truncate(limit)
  entries
}

pub fn Pools.entries(self, choices: Choices) -> List<EntryId> {
  @first_entries(choices, choices.size)
}

pub fn Pools.common(edit self, a: Choices, b: Choices) -> Choices {
  claim @covers(a.parts, result.parts)

  var parts = List<PoolId>()
  for left in a.parts {
    for right in b.parts {
      invariant @extends(old self) and @covers(a.parts, parts)  // This shortens the search.

      parts.push(@apply(:common(left, right)))
    }
  }

  @union(parts)
}

// Unlike `common`, this makes no pool and remembers nothing, so it can be asked of many pairs.
pub fn Pools.overlap(self, a: Choices, b: Choices) -> Bool {
  if b.size < a.size { return @overlap(b, a) }
  a.parts.any(pool => @pools[pool].any(entry => @includes(b, entry)))
}

pub fn Pools.includes(self, choices: Choices, entry: EntryId) -> Bool {
  choices.parts.any(pool => @has(pool, entry))
}

// Returns the choices that are directly in one of `folders`.
pub fn Pools.within(edit self, choices: Choices, folders: Choices) -> Choices {
  claim @covers(choices.parts, result.parts) and @encloses(folders.parts, result.parts)

  var parts = List<PoolId>()
  for pool in choices.parts {
    for above in folders.parts {
      invariant @extends(old self) and @covers(choices.parts, parts)  // This shortens the search.
      invariant @encloses(folders.parts, parts)

      parts.push(@apply(:within(pool, above)))
    }
  }

  @union(parts)
}

// Takes an entry that some `not` names. A large pool is first split around it, always in the same
// way, so that items which rule out different entries still share all but a small piece.
pub fn Pools.except(edit self, choices: Choices, entry: EntryId) -> Choices {
  require @ruled_out.has(entry)
  proved require every pool in choices.parts { @knows(pool) }
  claim @covers(choices.parts, result.parts)
    and every pool in result.parts { not @holds(pool, entry) }

  var parts = List<PoolId>()
  for whole in choices.parts {
    invariant @extends(old self) and @covers(choices.parts, parts)

    var pool = whole
    while @has(pool, entry) and @pools[pool].size > @max_copy {
      invariant @extends(old self)
        and @covers(choices.parts, parts)
        and is_subset(@pools, pool, whole)
      invariant every part in parts { not @holds(part, entry) }

      half = @apply(:half(pool))
      rest = @apply(:without(pool, half))
      (near, far) = if @has(half, entry) { (half, rest) } else { (rest, half) }
      parts.push(far)
      pool = near
    }

    parts.push(if @has(pool, entry) { @apply(:except(pool, entry)) } else { pool })
  }

  @union(parts)
}

// Returns the folders that directly hold one of the choices.
pub fn Pools.parents(edit self, choices: Choices) -> Choices {
  var parts = choices.parts.map(pool => @apply(:parents(pool)))

  // Overlaps come out of the smaller pools, so that the large ones stay shared.
  parts.sort_by(pool => -@pools[pool].size)
  for at in 0..parts.size {
    for earlier in 0..at { parts[at] = @apply(:without(parts[at], parts[earlier])) }
  }

  @union(parts)
}

// Returns the same choices, with no pool that has both dated and undated entries.
pub fn Pools.separate_undated(edit self, choices: Choices) -> Choices {
  claim @covers(choices.parts, result.parts)

  parts = choices.parts.flat_map(pool => {
    dated = @apply(:dated(pool))
    [dated, @apply(:without(pool, dated))].list()
  })

  @union(parts)
}

// Remembers what one test has kept of each pool, and the first entry that it dropped.
pub type Sieve { results: Map<PoolId, (PoolId, EntryId?)> = Map() }

pub fn Sieve.new() -> Sieve { Sieve {} }

// Returns the choices that pass `keep`, and one that doesn't. A sieve is only good for one `keep`.
pub fn Pools.sift(
  edit self,
  choices: Choices,
  edit sieve: Sieve,
  keep: fn(EntryId) -> Bool,
) -> (Choices, EntryId?) {
  proved require sieve.is_for(self)
  proved require every a: EntryId {
    every b: EntryId {
      if are_tied(a, b, @inventory, @items) { keep(a) == keep(b) }
    }
  }

  claim sieve.is_for(self) and @covers(choices.parts, result.0.parts)

  var parts = List<PoolId>(), first_dropped: EntryId? = none
  for pool in choices.parts {
    (kept, dropped) = sieve.results.get_or_insert_by(pool, () => {
      first = @pools[pool].first_where(entry => not keep(entry)) else return (pool, none)
      (@add(@pools[pool].filter(keep)), some(first))
    })

    parts.push(kept)
    first_dropped = first_dropped else dropped
  }

  (@union(parts), first_dropped)
}

fn Pools.has(self, pool: PoolId, entry: EntryId) -> Bool {
  claim result == @holds(pool, entry)

  @pools[pool].get(@pools[pool].partition_point(member => member < entry)) == entry
}

fn Pools.apply(edit self, operation: Operation) -> PoolId {
  proved require if operation is :except(_, entry) { not @has_twin(entry) }
  claim @is_answer(operation, result)

  if @results.get(operation) is some(known) { return known }
  answer = match operation {
    :parents(pool) => {
      var parents = @pools[pool].filter_map(entry => @inventory.entries[entry].parent)
      parents.sort()
      parents.dedup()
      @add(parents)
    }
    :dated(pool) => @subset(
      pool,
      @pools[pool].filter(entry => @inventory.entries[entry].file?.modified is not none),
    )
    :common(a, b) => {
      (small, large) = if @pools[a].size <= @pools[b].size { (a, b) } else { (b, a) }
      @subset(small, @pools[small].filter(entry => @has(large, entry)))
    }
    :without(a, b) => @subset(a, @pools[a].filter(entry => not @has(b, entry)))
    :except(pool, unwanted) => @subset(pool, @pools[pool].filter(entry => entry != unwanted))
    :half(pool) => {
      named = @pools[pool].filter(entry => @ruled_out.has(entry))
      @subset(pool, named[named.size / 2..])
    }
    :within(pool, folders) => @subset(pool, @members_within(pool, folders))
  }

  prove @is_answer(operation, answer)
  prove every asked, known in @results { @is_answer(asked, known) }
  @results[operation] = answer
  answer
}

fn Pools.subset(edit self, pool: PoolId, take members: List<EntryId>) -> PoolId {
  proved require is_fair(members, @inventory, @items)
  claim @knows(result)
    and every entry: EntryId { @holds(result, entry) == (old members).has(entry) }

  if members == @pools[pool] { pool } else { @add(members) }
}

// Works from the pool or from the folders' contents, whichever is smaller.
fn Pools.members_within(self, pool: PoolId, folders: PoolId) -> List<EntryId> {
  claim every entry in result { @holds(pool, entry) }
  claim every id: EntryId {
    if @holds(pool, id) and @inventory.entries.get(Int(id)) is some(entry) {
      result.has(id) == (entry.parent is some(parent) and @holds(folders, parent))
    }
  }

  size = @pools[pool].size
  if @pools[folders].size < size
      and @pools[folders].sum(folder => @inventory.children[folder].size) < size {
    return @pools[folders]
      .flat_map(folder => @inventory.children[folder].filter(entry => @has(pool, entry)))
      .sorted()
  }

  @pools[pool].filter(
    entry => @inventory.entries[entry].parent is some(parent) and @has(folders, parent)
  )
}
