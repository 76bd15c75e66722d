// Finds each item's candidates from its own size, name, date and checksum, and the decisions on it.
part proofs/shortlist

import ./checksum { Checksum }
import ./choices { Choices, PoolId, Pools, is_fair }
import ./dates { Stamp }
import ./evidence { Evidence, Reason, Step }
import ./inventory { Entry, EntryId, Inventory }
import ./limits { Limiter }
import ./promises { is_kept, is_permitted, may_be, was_recognized }
import ./recovery { Found, Item, ItemId, Recovery, are_consistent }

// `choices` starts as `own`, and the deduction narrows it. The entries in any one of their pools
// all fit the item in the same way.
pub data Shortlist {
  own: Choices = Choices(),
  choices: Choices = Choices(),
  evidence: Evidence = Evidence(),
  lookalike: EntryId? = none,  // an entry of the same size with its checksum, or else with its date
  is_altered: Bool = false,    // Its checksum brought back entries of another name or date.
  is_limited: Bool = false,    // An `in` or a `not` removed a candidate.
  is_given_up: Bool = false,   // This folder has no candidates, only for want of a witness.
  has_preferred_checksum: Bool = false,
}

pub fn Shortlist.note(edit self, reason: Reason) {
  @evidence.add(Step { reason, left: @choices.size })
}

// Whether no entry in these pools conflicts with a decision on the item, or, unless it was
// recognized, with its size or checksum.
pub spec fn suits(pools: Pools, parts: [PoolId], item: Item) -> Bool {
  every pool in parts {
    pools.knows(pool) and every id: EntryId {
      if pools.holds(pool, id) {
        pools.inventory.entries.get(Int(id)) is some(entry)
          and is_permitted(item, entry)
          and (was_recognized(item) or may_be(item, entry))
      }
    }
  }
}

pub spec fn are_sound(lists: [Shortlist], items: [Item], pools: Pools) -> Bool {
  lists.size == items.size and every at, list in lists {
    suits(pools, list.own.parts, items[at]) and suits(pools, list.choices.parts, items[at])
  }
}

pub fn shortlists(
  inventory: Inventory,
  recovery: Recovery,
  edit pools: Pools,
) -> SideTable<ItemId, Shortlist> {
  proved require identical(pools.inventory, inventory) and pools.items == recovery.items
  claim pools.extends(old pools) and are_sound(result.items, recovery.items, pools)

  var lists = SideTable<ItemId, Shortlist>.filled(recovery.items, Shortlist {})

  // Folders are the group without a size.
  var groups = Map<Int?, (List<ItemId>, List<EntryId>)>()
  for id: ItemId, item in recovery.items {
    invariant every size, group in groups {
      group.1.is_empty() and every member in group.0 {
        recovery.items.get(Int(member)) is some(other) and other.file?.size == size
      }
    }

    groups.get_or_insert(item.file?.size, ([], [])).0.push(id)
  }

  for id: EntryId, entry in inventory.entries {
    invariant every size, group in groups {
      (every member in group.0 {
        recovery.items.get(Int(member)) is some(other) and other.file?.size == size
      })
        and every member: EntryId {
          group.1.has(member) == (Int(member) < Int(id) and has_size(inventory, member, size))
        }
    }

    if edit groups.get(entry.file?.size) is some(group) { group.1.push(id) }
  }

  var limiter = Limiter()
  for size, (items, entries) in groups {
    invariant pools.extends(old pools) and are_sound(lists.items, recovery.items, pools)
    invariant limiter.is_right(pools)

    var catalog = Catalog(inventory, size, entries)
    for id in items {
      invariant pools.extends(old pools) and are_sound(lists.items, recovery.items, pools)
      invariant catalog.size == size and catalog.is_right(pools) and limiter.is_right(pools)

      item = recovery.items[id]
      lists[id] =
        settled_shortlist(item, edit pools) else catalog.shortlist(item, edit limiter, edit pools)
    }
  }

  lists
}

// The whole of an item's shortlist, if one decision settles it.
fn settled_shortlist(item: Item, edit pools: Pools) -> Shortlist? {
  proved require pools.items.has(item) and are_consistent(item.decisions)
  claim pools.extends(old pools)
  claim if result is some(list) {
    list.own == list.choices and suits(pools, list.own.parts, item)
  }

  if item.decision(:unlisted) is some(unlisted) {
    return Shortlist { evidence: Evidence([Step { reason: :unlisted(unlisted.line), left: 0 }]) }
  }

  decision = try item.decision(:same_as)
  pool = pools.add([decision.entry_in(pools.inventory)])
  choices = pools.union([pool])
  evidence = Evidence([Step { reason: :recognized(decision.line), left: 1 }])
  Shortlist { own: choices, choices, evidence }
}

type DateKey = any_date | undated | on(Stamp)
type SumKey = unsummed | summed | equal(Checksum)

// A name of none stands for any name.
data Heading { name: Text?, date: DateKey, sum: SumKey }

data Shelf { members: List<EntryId> = [], pool: PoolId? = none }

// The entries of one size, each filed under every heading that it could be looked up by.
type Catalog { size: Int?, shelves: Map<Heading, Shelf> = Map(), stamps: Set<Stamp> = Set() }
  claim every method { @size == old @size }

fn Catalog.new(inventory: Inventory, size: Int?, entries: [EntryId]) -> Catalog {
  claim result.size == size and result.has_filed(entries, inventory)

  var catalog = Catalog { size }
  for at, id in entries {
    invariant catalog.size == size and catalog.has_filed(entries[..at], inventory)

    catalog.file(id, inventory.entries[id])
  }

  catalog
}

fn Catalog.file(edit self, id: EntryId, entry: Entry) {
  proved require @has_no_pools()
  claim @has_no_pools()
  claim every heading: Heading {
    every other: EntryId {
      @has(heading, other)
        == ((old self).has(heading, other) or (other == id and is_under(entry, heading)))
    }
  }

  if entry.file?.modified is some(stamp) { @stamps.add(stamp) }
  own = headings(entry)
  for at, heading in own {
    invariant @has_no_pools() and @size == old @size
    invariant every key: Heading {
      every other: EntryId {
        @has(key, other) == ((old self).has(key, other) or (other == id and own[..at].has(key)))
      }
    }

    @shelves.get_or_insert(heading, Shelf {}).members.push(id)
  }
}

fn headings(entry: Entry) -> List<Heading> {
  claim every heading: Heading { result.has(heading) == is_under(entry, heading) }

  own_date = if entry.file?.modified is some(stamp) { DateKey.on(stamp) } else { :undated }
  sums: List<SumKey> = if entry.file?.checksum is some(sum) {
    [:summed, :equal(sum)]
  } else {
    [:unsummed]
  }

  [none, some(entry.name())].flat_map(name => {
    [DateKey.any_date, own_date].flat_map(date => sums.map(sum => Heading { name, date, sum }))
  })
}

fn Catalog.find(
  edit self,
  name: Str?,
  dates: [DateKey],
  sums: [SumKey],
  edit pools: Pools,
) -> Choices {
  proved require @is_right(pools) and if name is some(kept) { is_kept(kept, pools.items) }
  claim pools.extends(old pools) and @is_right(pools)
  claim are_filed_under(pools, result.parts, @size, sums)

  var parts = List<PoolId>()
  for sum in sums {
    for date in dates {
      invariant pools.extends(old pools) and @size == old @size and @is_right(pools)
      invariant are_filed_under(pools, parts, @size, sums)

      edit shelf = @shelves.get(Heading { name, date, sum: copy sum }) else continue
      pool = shelf.pool else pools.add(replace(edit shelf.members, []))
      shelf.pool = pool
      parts.push(pool)
    }
  }

  pools.union(parts)
}

fn Catalog.shortlist(edit self, item: Item, edit limiter: Limiter, edit pools: Pools) -> Shortlist {
  proved require @is_right(pools) and pools.items.has(item) and @size == item.file?.size
  proved require limiter.is_right(pools)
  claim pools.extends(old pools) and @is_right(pools) and limiter.is_right(pools)
  claim result.own == result.choices and suits(pools, result.own.parts, item)

  var list = match item.file {
    some(file) => @file_shortlist(item, file, edit limiter, edit pools)
    none => @folder_shortlist(item.kept_name(), edit pools)
  }

  unlimited = list.own.size
  list.own = limiter.allowed(item, list.own, edit pools)
  list.choices = list.own
  list.is_limited = list.own.size < unlimited
  if list.is_limited { list.note(:limited) }
  list
}

fn Catalog.folder_shortlist(edit self, name: Str?, edit pools: Pools) -> Shortlist {
  proved require @is_right(pools) and if name is some(kept) { is_kept(kept, pools.items) }

  choices = @find(name, [:any_date], [:unsummed], edit pools)
  steps: List<Step> = if name is none { [] } else { [Step { reason: :name, left: choices.size }] }
  Shortlist { own: choices, choices, evidence: Evidence(steps) }
}

const any_sum: List<SumKey> = [:summed, :unsummed]

fn Catalog.file_shortlist(
  edit self,
  item: Item,
  file: Found,
  edit limiter: Limiter,
  edit pools: Pools,
) -> Shortlist {
  proved require @is_right(pools)
    and pools.items.has(item)
    and item.file == file
    and @size == file.size
    and limiter.is_right(pools)
  claim pools.extends(old pools) and @is_right(pools) and limiter.is_right(pools)
  claim fits_clues(pools, result.own.parts, item)

  name = item.kept_name()
  same_dates = (file.modified?.stamps() else [])
    .filter(stamp => @stamps.has(stamp))
    .map(stamp => DateKey.on(stamp))
  fits_any_date = file.modified is none or file.has_odd_date
  dates: List<DateKey> = if fits_any_date { [:any_date] } else { same_dates + [:undated] }
  same_sums = file.checksums.map(sum => SumKey.equal(sum))

  // A file that couldn't be read might have any checksum.
  sums = if same_sums.is_empty() { any_sum } else { same_sums + [:unsummed] }

  by_size = @find(none, [:any_date], any_sum, edit pools)
  by_name = @find(name, [:any_date], any_sum, edit pools)
  by_date = @find(name, dates, any_sum, edit pools)
  var choices = @find(name, dates, sums, edit pools)
  prove fits_clues(pools, choices.parts, item)

  var steps: List<Step> = [Step { reason: :size, left: by_size.size }]
  if by_name.size < by_size.size { steps.push(Step { reason: :name, left: by_name.size }) }
  if by_date.size < by_name.size { steps.push(Step { reason: :date, left: by_date.size }) }
  if choices.size < by_date.size {
    steps.push(Step { reason: :checksum_conflict, left: choices.size })
  }

  var is_altered = false
  if @find(name, dates, same_sums, edit pools).size == 0 {
    altered = @find_renamed_or_touched(name, dates, same_sums, edit pools)
    prove fits_clues(pools, altered.parts, item) and fits_clues(pools, choices.parts, item)
    choices = pools.union(altered.parts + choices.parts)
    is_altered = altered.size > 0
    if is_altered {
      steps.push(Step { reason: :same_contents, left: choices.size })
    }
  }

  prove fits_clues(pools, choices.parts, item)

  // An odd date differs from that of every dated entry, so those fit in another way.
  if file.has_odd_date { choices = pools.separate_undated(choices) }

  with_its_sum = @find(none, [:any_date], same_sums, edit pools)
  var alike = limiter.allowed(item, with_its_sum, edit pools)
  if alike.size == 0 {
    with_its_date = @find(name, same_dates, any_sum, edit pools)
    alike = limiter.allowed(item, with_its_date, edit pools)
  }

  lookalike = pools.first_entries(alike, 1).first()
  Shortlist { own: choices, choices, evidence: Evidence(steps), lookalike, is_altered }
}

// For a file whose checksum is on no entry that fits both its name and its date.
fn Catalog.find_renamed_or_touched(
  edit self,
  name: Str?,
  dates: [DateKey],
  sums: [SumKey],
  edit pools: Pools,
) -> Choices {
  proved require @is_right(pools) and if name is some(kept) { is_kept(kept, pools.items) }
  claim pools.extends(old pools) and @is_right(pools)
  claim are_filed_under(pools, result.parts, @size, sums)

  touched = @find(name, [:any_date], sums, edit pools)
  renamed = @find(none, dates, sums, edit pools)
  either = pools.union(touched.parts + renamed.parts)
  if either.size > 0 { either } else { @find(none, [:any_date], sums, edit pools) }
}
