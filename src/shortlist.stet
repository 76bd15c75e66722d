// Finds each item's candidates from its own size, name, date and checksum.
import ./checksum { Checksum }
import ./choices { Choices, PoolId, Pools }
import ./dates { Stamp }
import ./evidence { Reason, Step }
import ./inventory { EntryId, Inventory, Listed }
import ./recovery { Found, ItemId, Recovery }

// `choices` starts as `own`, and the deduction narrows it. The entries in any one of their pools
// all fit the item in the same way.
pub data Shortlist {
  own: Choices = Choices(),
  choices: Choices = Choices(),
  steps: List<Step> = [],
  lookalike: EntryId? = none,  // an entry of the same size with its checksum, or else with its date
}

pub fn Shortlist.note(edit self, reason: Reason) {
  @steps.push(Step { reason, left: @choices.size })
}

pub fn shortlists(
  inventory: Inventory,
  recovery: Recovery,
  edit pools: Pools,
) -> SideTable<ItemId, Shortlist> {
  var lists = SideTable<ItemId, Shortlist>.filled(recovery.items, Shortlist {})

  // Folders are the group without a size.
  var groups = Map<Int?, (List<ItemId>, List<EntryId>)>()
  for id: ItemId, item in recovery.items {
    groups.get_or_insert(item.file?.size, ([], [])).0.push(id)
  }

  for id: EntryId, entry in inventory.entries {
    if edit groups.get(entry.file?.size) is some(group) { group.1.push(id) }
  }

  for _, (items, entries) in groups {
    var catalog = Catalog(inventory, entries)
    for id in items {
      item = recovery.items[id]
      lists[id] = match item.file {
        some(file) => catalog.file_shortlist(item.kept_name(), file, edit pools)
        none => catalog.folder_shortlist(item.kept_name(), edit pools)
      }
    }
  }

  lists
}

type DateKey = any_date | undated | on(Stamp)
type SumKey = unsummed | summed | equal(Checksum)

// A name of none stands for any name.
data Heading { name: Text?, date: DateKey, sum: SumKey }

data Shelf { members: List<EntryId> = [], pool: PoolId? = none }

// The entries of one size, each filed under every heading that it could be looked up by.
type Catalog { shelves: Map<Heading, Shelf> = Map(), stamps: Set<Stamp> = Set() }

fn Catalog.new(inventory: Inventory, entries: [EntryId]) -> Catalog {
  var catalog = Catalog {}
  for id in entries { catalog.file(id, inventory.entries[id].name(), id.file) }
  catalog
}

fn Catalog.file(edit self, id: EntryId, own_name: Str, listed: Listed?) {
  var own_date = DateKey.undated, sums: List<SumKey> = [:unsummed]
  if listed?.modified is some(stamp) {
    own_date = :on(stamp)
    @stamps.add(stamp)
  }

  if listed?.checksum is some(sum) { sums = [:summed, :equal(sum)] }
  for name in [none, some(own_name)] {
    for date in [DateKey.any_date, own_date] {
      for sum in sums {
        @shelves.get_or_insert(Heading { name, date, sum }, Shelf {}).members.push(id)
      }
    }
  }
}

fn Catalog.find(
  edit self,
  name: Str?,
  dates: [DateKey],
  sums: [SumKey],
  edit pools: Pools,
) -> Choices {
  var parts = List<PoolId>()
  for sum in sums {
    for date in dates {
      edit shelf = @shelves.get(Heading { name, date, sum: copy sum }) else continue
      pool = shelf.pool else pools.add(replace(edit shelf.members, []))
      shelf.pool = pool
      parts.push(pool)
    }
  }

  pools.union(parts)
}

fn Catalog.folder_shortlist(edit self, name: Str?, edit pools: Pools) -> Shortlist {
  choices = @find(name, [:any_date], [:unsummed], edit pools)
  Shortlist {
    own: choices,
    choices,
    steps: if name is none { [] } else { [Step { reason: :name, left: choices.size }] },
  }
}

const any_sum: List<SumKey> = [:summed, :unsummed]

fn Catalog.file_shortlist(edit self, name: Str?, file: Found, edit pools: Pools) -> Shortlist {
  same_dates = (file.modified?.stamps() else [])
    .filter(stamp => @stamps.has(stamp))
    .map(stamp => DateKey.on(stamp))
  fits_any_date = file.modified is none or file.has_odd_date
  dates: List<DateKey> = if fits_any_date { [:any_date] } else { same_dates + [:undated] }
  same_sums = file.checksums.map(sum => SumKey.equal(sum))

  // A file that couldn't be read might have any checksum.
  sums = if same_sums.is_empty() { any_sum } else { same_sums + [:unsummed] }

  by_size = @find(none, [:any_date], any_sum, edit pools)
  by_name = @find(name, [:any_date], any_sum, edit pools)
  by_date = @find(name, dates, any_sum, edit pools)
  var choices = @find(name, dates, sums, edit pools)

  var steps: List<Step> = [Step { reason: :size, left: by_size.size }]
  if by_name.size < by_size.size { steps.push(Step { reason: :name, left: by_name.size }) }
  if by_date.size < by_name.size { steps.push(Step { reason: :date, left: by_date.size }) }
  if choices.size < by_date.size {
    steps.push(Step { reason: :checksum_conflict, left: choices.size })
  }

  if @find(name, dates, same_sums, edit pools).size == 0 {
    altered = @find_renamed_or_touched(name, dates, same_sums, edit pools)
    choices = pools.union(altered.parts + choices.parts)
    if altered.size > 0 {
      steps.push(Step { reason: :same_contents, left: choices.size })
    }
  }

  // An odd date differs from that of every dated entry, so those fit in another way.
  if file.has_odd_date { choices = pools.separate_undated(choices) }

  var alike = @find(none, [:any_date], same_sums, edit pools)
  if alike.size == 0 { alike = @find(name, same_dates, any_sum, edit pools) }
  Shortlist { own: choices, choices, steps, lookalike: pools.first_entries(alike, 1).first() }
}

// For a file whose checksum is on no entry that fits both its name and its date.
fn Catalog.find_renamed_or_touched(
  edit self,
  name: Str?,
  dates: [DateKey],
  sums: [SumKey],
  edit pools: Pools,
) -> Choices {
  touched = @find(name, [:any_date], sums, edit pools)
  renamed = @find(none, dates, sums, edit pools)
  either = pools.union(touched.parts + renamed.parts)
  if either.size > 0 { either } else { @find(none, [:any_date], sums, edit pools) }
}
