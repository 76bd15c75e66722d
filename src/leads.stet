// Chooses each lost entry's lead, which is a file that may be that entry after all.
import ./checksum { Checksum }
import ./deduction { Deduction }
import ./inventory { EntryId }
import ./near_misses { NearMisses }
import ./recovery { ItemId }

// The lead is the report's first unidentified file that has the entry's size and checksum, and no
// decision against it. If there's none, it's the last file, by path, that's doubted as a copy of
// the entry or has it as its only near miss.
pub fn choose(
  deduction: Deduction,
  lost: [EntryId],
  near: Map<ItemId, NearMisses>,
) -> Map<EntryId, ItemId> {
  holders = index_holders(deduction, lost)
  var last_resembling = Map<EntryId, ItemId>()
  for id: ItemId, _ in deduction.recovery.items {
    entry = deduction.resemblances.get(id) else near.get(id)?.only() else continue
    last_resembling[entry] = id
  }

  Map.of_pairs(lost.filter_map(entry => {
    (entry, try (first_holder(holders, entry, deduction) else last_resembling.get(entry)))
  }))
}

// An unidentified file, with the entries that its `not`s name.
data Holder { file: ItemId, ruled_out: Set<EntryId> }

// The holders of each lost checksum, by their size and the folder that they're known to have been
// below. Each list is in the report's order.
type Holders = Map<Checksum, Map<(Int, EntryId), List<Holder>>>

// Many lost entries and many files can be one jingle, so they mustn't be compared pair by pair.
fn index_holders(deduction: Deduction, lost: [EntryId]) -> Holders {
  inventory = deduction.inventory
  var holders: Holders = Map(), files = List<ItemId>()
  for entry in lost {
    if inventory.entries[entry].file?.checksum is some(sum) { holders[sum] = Map() }
  }

  for id: ItemId, item in deduction.recovery.items {
    if item.checksums().any(sum => holders.has(sum)) and not deduction.matches.by_item.has(id) {
      files.push(id)
    }
  }

  for id in files.sorted_by(file => place_in_report(file, deduction)) {
    item = deduction.recovery.items[id]
    (some(file), some(below)) = (item.file, item.known_folder(inventory)) else continue
    for sum in file.checksums {
      edit by_place = holders.get(sum) else continue
      ruled_out = Set.of(item.named_entries(:other_than, inventory))
      by_place.get_or_insert((file.size, below), []).push(Holder { file: id, ruled_out })
    }
  }

  holders
}

fn first_holder(holders: Holders, entry: EntryId, deduction: Deduction) -> ItemId? {
  file = try deduction.inventory.entries[entry].file
  by_place = try holders.get(try file.checksum)
  firsts = deduction.inventory.folders_above(entry).filter_map(below => {
    by_place.get((file.size, below))?.first_where(holder => not holder.ruled_out.has(entry))?.file
  })

  firsts.min_by(id => place_in_report(id, deduction))
}

// The report has the doubtful files before the unmatched ones.
fn place_in_report(id: ItemId, deduction: Deduction) -> (Bool, Int) {
  (deduction.lists[id].choices.size == 0, Int(id))
}
