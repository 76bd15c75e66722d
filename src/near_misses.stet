// Finds the lost entries that an unmatched file resembles, since it may be one of them, damaged,
// cut short or renamed. That's a lead for the archivist, and plays no part in the deduction.
import ./dates { Stamp }
import ./inventory { EntryId, Inventory }
import ./recovery { Found }

type Likeness =
  | place(folder: EntryId, name: Text)
  | size_and_date(Int, Stamp)
  | size_and_name(Int, Text)
  | name(Text)
  | date(Stamp)
  | size(Int)

pub type LostIndex { entries: Map<Likeness, List<EntryId>> = Map() }

pub fn LostIndex.new(inventory: Inventory, lost: [EntryId]) -> LostIndex {
  var index = LostIndex {}
  for id in lost {
    entry = inventory.entries[id]
    file = entry.file else panic("only files are lost")
    stamps: List<Stamp> = if file.modified is some(stamp) { [stamp] } else { [] }
    for likeness in likenesses(entry.parent, entry.name(), file.size, stamps) {
      index.entries.get_or_insert(likeness, []).push(id)
    }
  }

  index
}

// `folder` is the match of the folder that the file is in.
pub fn LostIndex.closest(self, folder: EntryId?, name: Str?, file: Found) -> [EntryId] {
  from self

  for likeness in likenesses(folder, name, file.size, file.modified?.stamps() else []) {
    if @entries.get(likeness) is some(entries) { return entries }
  }

  []
}

// The most telling come first.
fn likenesses(folder: EntryId?, kept_name: Str?, size: Int, stamps: [Stamp]) -> List<Likeness> {
  var found = List<Likeness>()
  if folder is some(parent) and kept_name is some(name) { found.push(:place(parent, name)) }
  for stamp in stamps { found.push(:size_and_date(size, stamp)) }
  if kept_name is some(name) { found.extend([:size_and_name(size, name), :name(name)]) }
  for stamp in stamps { found.push(:date(stamp)) }
  found.push(:size(size))
  found
}
