// Finds the lost entries that an unmatched file resembles, since it may be one of them, damaged,
// cut short, moved or renamed. That's a hint for the archivist, and plays no part in the deduction.
import ./dates { Stamp }
import ./deduction { Deduction }
import ./inventory { EntryId, Inventory }
import ./recovery { Item, ItemId }

// `first` has the first few of `count`.
pub data NearMisses { count: Int = 0, first: List<EntryId> = [] }

pub fn NearMisses.only(self) -> EntryId? {
  if @count == 1 { @first.first() } else { none }
}

// An item that has no near miss is left out.
pub fn find(deduction: Deduction, lost: [EntryId], limit: Size) -> Map<ItemId, NearMisses> {
  index = LostIndex(deduction.inventory, lost, deduction.recovery.items)
  var found = Map<ItemId, NearMisses>()
  for id: ItemId, item in deduction.recovery.items {
    if deduction.lists[id].choices.size > 0 { continue }
    folder = if item.parent is some(parent) { deduction.matches.by_item.get(parent) } else { none }
    if index.closest(item, folder, limit) is some(near) { found[id] = near }
  }

  found
}

type Likeness =
  | place(folder: EntryId, name: Text)
  | size_and_date(Int, Stamp)
  | size_and_name(Int, Text)
  | name(Text)
  | date(Stamp)
  | size(Int)

// Has the lost entries below the archive's top, and below each folder that an `in` names. Each list
// is in ascending order.
type LostIndex { inventory: read Inventory, below: Map<EntryId, Map<Likeness, List<EntryId>>> }

fn LostIndex.new(inventory: Inventory, lost: [EntryId], items: [Item]) -> LostIndex {
  from inventory

  var below = Map<EntryId, Map<Likeness, List<EntryId>>>()
  below[EntryId(0)] = Map()
  for item in items {
    for folder in item.named_entries(:below, inventory) { below[folder] = Map() }
  }

  for id in lost {
    entry = inventory.entries[id]
    file = entry.file else panic("only files are lost")
    stamps: List<Stamp> = if file.modified is some(stamp) { [stamp] } else { [] }
    for folder in inventory.folders_above(id) {
      edit alike = below.get(folder) else continue
      for likeness in likenesses(entry.parent, entry.name(), file.size, stamps) {
        alike.get_or_insert(likeness, []).push(id)
      }
    }
  }

  LostIndex { inventory, below }
}

// `folder` is the match of the folder that the item is in.
fn LostIndex.closest(self, item: Item, folder: EntryId?, limit: Size) -> NearMisses? {
  file = try item.file
  scope = try item.known_folder(@inventory)
  ruled_out = Set.of(item.named_entries(:other_than, @inventory))
  for likeness in likenesses(folder, item.kept_name(), file.size, file.modified?.stamps() else []) {
    // Every lost entry may be alike, so this mustn't go through them all for each file.
    alike = @below[scope].get(likeness) else continue
    count = alike.size
      - ruled_out.count(id => alike.get(alike.partition_point(other => other < id)) == id)
    if count == 0 { continue }
    var first = alike.first_items(limit + ruled_out.size).filter(id => not ruled_out.has(id))
    first.truncate(limit)
    return NearMisses { count, first }
  }

  none
}

// The most telling come first.
fn likenesses(folder: EntryId?, kept_name: Str?, size: Int, stamps: [Stamp]) -> List<Likeness> {
  var found = List<Likeness>()
  if folder is some(parent) and kept_name is some(name) { found.push(:place(parent, name)) }
  for stamp in stamps { found.push(:size_and_date(size, stamp)) }
  if kept_name is some(name) { found.extend([:size_and_name(size, name), :name(name)]) }
  for stamp in stamps { found.push(:date(stamp)) }
  found.push(:size(size))
  found
}
