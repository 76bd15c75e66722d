// What came back from the disk: a forest of files and folders, some of which kept their names.
import glob
import ./checksum { Checksum }
import ./dates { FileDate }
import ./decisions { Decision, Verdict }
import ./inventory { EntryId, Inventory }
import ./promises { entry_label, item_label, permits, was_recognized }

pub type ItemId = index of Recovery.items

pub data Found {
  size: Int,
  modified: FileDate?,             // none if the recovery reset it
  has_odd_date: Bool = false,      // It was either reset, or is that of a newer recording.
  checksums: List<Checksum> = [],  // only those that were needed and could be computed
}

// `file` is none for a folder. An item has no parent if it's at the top of the recovery, or in a
// container, which is a folder that the recovery filled with unrelated files.
pub data Item {
  path: Text,
  parent: ItemId?,
  has_kept_name: Bool,
  is_container: Bool = false,
  file: Found?,
  decisions: List<Decision> = [],  // in the order of their lines
}

// The path as the archivist reads and writes it.
pub fn Item.label(self) -> Text {
  claim result.bytes == item_label(self)

  if @file is none { "{@path}/" } else { @path }
}

// The item's name, unless the recovery made it up.
pub fn Item.kept_name(self) -> Str? {
  if @has_kept_name { inventory.last_name(@path) } else { none }
}

pub fn Item.has_odd_date(self) -> Bool { @file is some(file) and file.has_odd_date }

pub fn Item.is_empty_file(self) -> Bool { @file?.size == 0 }

pub fn Item.checksums(self) -> [Checksum] {
  if @file is some(file) { file.checksums } else { [] }
}

pub fn Item.decision(self, verdict: Verdict) -> read Decision? {
  @decisions.first_where(decision => decision.verdict == verdict)
}

// The entries of its decisions with this verdict.
pub fn Item.named_entries(self, verdict: Verdict, inventory: Inventory) -> List<EntryId> {
  claim every id in result {
    inventory.entries.get(Int(id)) is some(entry)
      and any decision in @decisions { decision.entry.bytes == entry_label(entry) }
  }

  @decisions
    .filter(decision => decision.verdict == verdict)
    .map(decision => decision.entry_in(inventory))
}

// The deepest folder that the item is known to have been below, unless its decisions leave it
// nowhere.
pub fn Item.known_folder(self, inventory: Inventory) -> EntryId? {
  if @decision(:unlisted) is not none { return none }
  folders = @named_entries(:below, inventory)
  deepest = folders.max() else return EntryId(0)
  above = inventory.folders_above(deepest)
  if folders.all(folder => folder == deepest or above.has(folder)) { deepest } else { none }
}

// Whether the archivist has said which entry it is, by an `is`. No other decision counts.
pub fn Item.was_recognized(self) -> Bool {
  claim result == was_recognized(self)

  @decision(:same_as) is not none
}

// The checksum of the entry that the archivist says it is.
pub fn Item.recognized_checksum(self, inventory: Inventory) -> Checksum? {
  inventory.entries[(try @decision(:same_as)).entry_in(inventory)].file?.checksum
}

// The items are in the order of their paths, so a folder comes before everything in it.
pub type Recovery {
  pub readonly items: List<Item>,
  pub readonly children: SideTable<ItemId, List<ItemId>>,
}
  claim every item in @items { are_consistent(item.decisions) }

// No decision rules out the entry that an `is` names.
pub spec fn are_consistent(made: [Decision]) -> Bool {
  every named in made {
    every other in made {
      if named.verdict is :same_as { permits(other, named.entry.bytes) }
    }
  }
}

// What the archivist knows about the names and folders that the recovery made.
pub data Naming {
  nameless_patterns: List<Text> = [],
  container_patterns: List<Text> = [],
  keeps_inner_names: Bool = false,
}

// Every folder on a path in `listing` has to be listed too.
pub fn Recovery.new(take listing: List<(Text, Found?)>, naming: Naming) -> Recovery {
  // The items are just those of the listing.
  claim is_permutation(result.items.map(item => (item.path, item.file)), old listing)
  claim every item in result.items { item.decisions.is_empty() }

  listing.sort_by(((path, _)) => path[..])
  var recovery = Recovery { items: [], children: SideTable.filled(listing, []) }
  var folders = Map<Text, ItemId>(), in_numbered_tree = Set<ItemId>()
  spec sorted = listing
  for at, (path, file) in take listing {
    invariant recovery.items.map(item => (item.path, item.file)) == sorted[..at]

    id = ItemId(recovery.items.size)
    var parent: ItemId? = none, is_inner = false
    if path.cut_last('/') is (above, some(_))
        and not naming.is_container(inventory.last_name(above)) {
      folder = folders.get(above) else panic("a folder sorts before what's in it")
      recovery.children[folder].push(id)
      parent = folder
      is_inner = in_numbered_tree.has(folder)
    }

    has_kept_name = naming.is_kept(inventory.last_name(path), is_inner)
    if file is none {
      folders[path] = id
      if is_inner or not has_kept_name { in_numbered_tree.add(id) }
    }

    is_container = file is none and naming.is_container(inventory.last_name(path))
    recovery.items.push(Item { path, parent, has_kept_name, is_container, file })
  }

  recovery
}

pub fn Recovery.find_label(self, label: Str) -> ItemId? {
  path = label.trim_suffix("/")
  at = @items.partition_point(item => item.path < path)
  if (try @items.get(at)).label() == label { ItemId(at) } else { none }
}

pub fn Recovery.add_decision(edit self, id: ItemId, take decision: Decision) {
  proved require if @items.get(Int(id)) is some(item) {
    are_consistent(item.decisions + [decision])
  }

  @items[id].decisions.push(decision)
}

pub fn Recovery.set_checksums(edit self, id: ItemId, take checksums: List<Checksum>) {
  edit file = @items[id].file else panic("only a file has checksums")
  file.checksums = checksums
}

pub fn Recovery.forget_dates(edit self, is_reset: fn(Found) -> Bool) {
  for edit item in @items {
    if edit item.file is some(file) and is_reset(file) { file.modified = none }
  }
}

pub fn Recovery.mark_odd_dates(edit self, is_odd: fn(Found) -> Bool) {
  for edit item in @items {
    if edit item.file is some(file) { file.has_odd_date = is_odd(file) }
  }
}

// An inventory of a whole disk lists lost+found, but not what e2fsck has put there since.
fn Naming.is_container(self, name: Str) -> Bool {
  name == "lost+found" or @container_patterns.any(pattern => glob.matches_wildcard(pattern, name))
}

fn Naming.is_kept(self, name: Str, is_inner: Bool) -> Bool {
  if @nameless_patterns.any(pattern => glob.matches_wildcard(pattern, name)) { return false }
  (is_inner and @keeps_inner_names) or not is_recovery_number(name)
}

const number_prefixes: List<Text> = [
  "", "#", "d", "dir", "f", "file", "folder", "inode", "orphanfile", "rec", "recovered",
]

const separators = ascii_set("_- ")

// Taking a real name for a number only loses a clue, while the opposite mistake rules out the
// true entry. So 0900.wav counts as a number.
fn is_recovery_number(name: Str) -> Bool {
  (stem, extension) = name.cut_last('.')
  if extension is some(text) and not text.bytes.all(c => c.is_letter() or c.is_digit()) {
    return false
  }

  digits_start = stem.bytes.find_where(c => c.is_digit()) else return false
  stem.bytes[digits_start..].all(c => c.is_digit())
    and number_prefixes.has(stem.first_bytes(digits_start).trim_chars(separators).lower_ascii())
}
