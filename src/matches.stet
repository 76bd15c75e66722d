// The firm matches. Whatever the deduction proposes, only this module can record one.
import ./inventory { Entry, EntryId }
import ./recovery { Item, ItemId }

pub type Matches {
  pub readonly items: [Item],
  pub readonly entries: [Entry],
  pub readonly by_item: Map<ItemId, EntryId> = Map(),
  pub readonly by_entry: Map<EntryId, ItemId> = Map(),
}
  claim every item, entry in @by_item { @by_entry.get(entry) == item }
  claim every entry, item in @by_entry { @by_item.get(item) == entry }
  claim every item, entry in @by_item {
    Int(item) < @items.size
      and Int(entry) < @entries.size
      and is_verified(@items[Int(item)], @entries[Int(entry)])
  }

pub fn Matches.new(items: [Item], entries: [Entry]) -> Matches { Matches { items, entries } }

// Returns whether the match was recorded.
pub fn Matches.add(edit self, item: ItemId, entry: EntryId) -> Bool {
  require Int(item) < @items.size, Int(entry) < @entries.size
  claim result
    == (not (old @by_item).has(item)
      and not (old @by_entry).has(entry)
      and is_verified(@items[Int(item)], @entries[Int(entry)]))
  claim every other: ItemId {
    @by_item.get(other) == if result and other == item { entry } else { (old @by_item).get(other) }
  }

  if @by_item.has(item) or @by_entry.has(entry) { return false }
  if not is_verified(@items[Int(item)], @entries[Int(entry)]) { return false }
  @by_item[item] = entry
  @by_entry[entry] = item
  true
}

// Whether both are folders, or both are files of one size and any recorded checksum was seen.
// Without a checksum, their dates mustn't differ. An empty file needs the entry's name or date.
// A recognized file needs only the checksum.
pub fn is_verified(item: Item, entry: Entry) -> Bool {
  listed = entry.file else return item.file is none
  found = item.file else return false
  if listed.checksum is some(sum) and not found.checksums.has(sum) { return false }
  if item.was_recognized() { return true }
  if found.size != listed.size { return false }
  has_date =
    listed.modified is some(stamp) and found.modified is some(date) and date.stamps().has(stamp)
  if found.size == 0 and not has_date and item.kept_name() != entry.name() { return false }
  listed.checksum is not none or has_date or listed.modified is none or found.modified is none
}

// The claims on Report.new say this of kept and unsure dates. Only this says it of those that
// `--dates mixed` leaves.
pub proof fn a_match_with_another_date_has_its_entrys_checksum(
  matches: Matches,
  item: ItemId,
  entry: EntryId,
) {
  require matches.by_item.get(item) == entry
  claim if matches.entries[Int(entry)].file is some(listed)
      and matches.items[Int(item)].file is some(found)
      and listed.modified is some(stamp)
      and found.modified is some(date)
      and not matches.items[Int(item)].was_recognized() {
    date.stamps().has(stamp) or (listed.checksum is some(sum) and found.checksums.has(sum))
  }
}
