// Finds the lost entries that an unidentified file resembles, since it may be one of them, damaged,
// cut short, moved or renamed. That's a lead for the archivist, and plays no part in the deduction.
import ./checksum { Checksum }
import ./dates { Stamp }
import ./inventory { EntryId, Inventory }
import ./recovery { Item }

type Likeness =
  | contents(size: Int, Checksum)
  | place(folder: EntryId, name: Text)
  | size_and_date(Int, Stamp)
  | size_and_name(Int, Text)
  | name(Text)
  | date(Stamp)
  | size(Int)

// Has the lost entries below the archive's top, and below each folder that an `in` names. Each list
// is in ascending order.
pub type LostIndex {
  inventory: read Inventory,
  below: Map<EntryId, Map<Likeness, List<EntryId>>>,
  taken: Set<EntryId> = Set(),
}

pub fn LostIndex.new(inventory: Inventory, lost: [EntryId], items: [Item]) -> LostIndex {
  from inventory

  var below = Map<EntryId, Map<Likeness, List<EntryId>>>()
  below[EntryId(0)] = Map()
  for item in items {
    for folder in item.named_entries(:below, inventory) { below[folder] = Map() }
  }

  for id in lost {
    entry = inventory.entries[id]
    file = entry.file else panic("only files are lost")
    stamps: List<Stamp> = if file.modified is some(stamp) { [stamp] } else { [] }
    for folder in inventory.folders_above(id) {
      edit alike = below.get(folder) else continue
      for likeness in likenesses(entry.parent, entry.name(), file.size, stamps) {
        alike.get_or_insert(likeness, []).push(id)
      }

      if file.checksum is some(sum) { alike.get_or_insert(:contents(file.size, sum), []).push(id) }
    }
  }

  LostIndex { inventory, below }
}

// `first` has the first few of `count`.
pub data NearMisses { count: Int = 0, first: List<EntryId> = [] }

// `folder` is the match of the folder that the item is in.
pub fn LostIndex.closest(self, item: Item, folder: EntryId?, limit: Size) -> NearMisses {
  (some(file), some(scope)) = (item.file, @scope(item)) else return NearMisses {}
  ruled_out = Set.of(item.named_entries(:other_than, @inventory))
  for likeness in likenesses(folder, item.kept_name(), file.size, file.modified?.stamps() else []) {
    // Every lost entry may be alike, so this mustn't go through them all for each file.
    alike = @below[scope].get(likeness) else continue
    count = alike.size
      - ruled_out.count(id => alike.get(alike.partition_point(other => other < id)) == id)
    if count == 0 { continue }
    var first = alike.first_items(limit + ruled_out.size).filter(id => not ruled_out.has(id))
    first.truncate(limit)
    return NearMisses { count, first }
  }

  NearMisses {}
}

// Returns the entries that have the item's size and checksum, and that its decisions allow. Each is
// only returned for the first such item.
pub fn LostIndex.take_same_contents(edit self, item: Item) -> List<EntryId> {
  (some(file), some(scope)) = (item.file, @scope(item)) else return []
  ruled_out = Set.of(item.named_entries(:other_than, @inventory))
  var same = List<EntryId>()
  for sum in file.checksums {
    edit alike = @below[scope].get(:contents(file.size, sum)) else continue
    same.append(alike.filter(id => not ruled_out.has(id) and not @taken.has(id)))
    alike.retain(id => ruled_out.has(id))  // So the next copy of a jingle needn't go through them.
  }

  @taken.extend(same)
  same
}

// The deepest folder that the item is known to have been in, unless its decisions leave it nowhere.
fn LostIndex.scope(self, item: Item) -> EntryId? {
  if item.decision(:unlisted) is not none { return none }
  folders = item.named_entries(:below, @inventory)
  deepest = folders.max() else return EntryId(0)
  above = @inventory.folders_above(deepest)
  if folders.all(folder => folder == deepest or above.has(folder)) { deepest } else { none }
}

// The most telling come first.
fn likenesses(folder: EntryId?, kept_name: Str?, size: Int, stamps: [Stamp]) -> List<Likeness> {
  var found = List<Likeness>()
  if folder is some(parent) and kept_name is some(name) { found.push(:place(parent, name)) }
  for stamp in stamps { found.push(:size_and_date(size, stamp)) }
  if kept_name is some(name) { found.extend([:size_and_name(size, name), :name(name)]) }
  for stamp in stamps { found.push(:date(stamp)) }
  found.push(:size(size))
  found
}
