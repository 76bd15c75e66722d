// The archive as it was: a tree of entries, read from CSV.
import csv
import ./checksum { Checksum }
import ./dates { Stamp }
import ./promises { entry_label }

pub type EntryId = index of Inventory.entries

// What the inventory says about a file.
pub data Listed { size: Int, modified: Stamp? = none, checksum: Checksum? = none }

// `file` is none for a folder. Only the archive's top folder, whose path is empty, has no parent.
pub data Entry { path: Text, parent: EntryId?, file: Listed? }

pub fn Entry.name(self) -> Str { last_name(@path) }

// The path as the archivist reads and writes it.
pub fn Entry.label(self) -> Text {
  claim result.bytes == entry_label(self)

  if @parent is none { "./" } else if @file is none { "{@path}/" } else { @path }
}

pub fn last_name(path: Str) -> Str {
  (before, after) = path.cut_last('/')
  after else before
}

// A folder comes before everything in it.
pub type Inventory {
  pub readonly entries: List<Entry>,
  pub readonly children: SideTable<EntryId, List<EntryId>>,
  by_path: Map<Text, EntryId>,
}
  // No two entries have the same path, even if a folder's is written with a slash after it.
  claim every at, entry in @entries { @by_path.get(entry.path) is some(id) and Int(id) == at }
  claim every entry in @entries { entry.is_well_named() }
  // Only a folder holds anything, and `children` lists just what it holds.
  claim every entry in @entries {
    if entry.parent is some(parent) {
      Int(parent) < @entries.size and @entries[parent].file is none
    }
  }
  claim @children.items.size == @entries.size and every at, held in @children.items {
    every id: EntryId {
      held.has(id)
        == (Int(id) < @entries.size and @entries[id].parent is some(parent) and Int(parent) == at)
    }
  }
  claim every entry in @entries {
    if entry.parent is some(parent) and @entries.get(Int(parent)) is some(folder) {
      entry.is_named_after(folder)
    }
  }
  claim @entries.is_empty() or @entries[0].file is none

pub spec fn Entry.is_well_named(self) -> Bool {
  @path.is_empty() == (@parent is none) and @path != "." and @path.bytes.last() != '/'
}

// Whether its path begins with the folder's.
pub spec fn Entry.is_named_after(self, folder: Entry) -> Bool {
  folder.parent is none or entry_label(folder).is_prefix_of(@path.bytes)
}

pub table Fault | message: Str {
  no_columns    | "the first row must name the columns, including path and size"
  bad_path      | "the path must name a file, and can't contain .."
  bad_size      | "the size must be a whole number of bytes"
  bad_date      | "the date must look like 2019-03-04 or 2019-03-04 10:30:15"
  bad_checksum  | "the checksum must be CRC-32, MD5, SHA-1 or SHA-256 in hex, or cksum:NUMBER"
  repeated_path | "the path is already in the inventory"
  inside_file   | "the path leads through a file"
}

pub data Invalid { line: Int, message: Text }

const column_names: List<Text> = ["path", "size", "modified", "checksum"]

// Returns the inventory, and the names of the columns that it didn't use.
pub fn parse(text: Str) -> (Inventory, List<Text>) {
  read_rows(text) catch csv.ParseError(e) {
    fail Invalid { line: e.line, message: "{e.kind.message()}" }
  }
}

fn read_rows(text: Str) -> (Inventory, List<Text>) {
  var reader = csv.named_reader(text, csv.guess_separator(text))
  reader.rename_columns(heading => {
    name = heading.trim().lower_ascii()
    if name == "date" { "modified" } else { name }
  })

  if not reader.names.has("path") or not reader.names.has("size") {
    fail Invalid { line: 1, message: Fault.no_columns.message }
  }

  var inventory = Inventory()
  while reader.next() {
    inventory.add_row(reader) catch fault {
      fail Invalid { line: reader.line, message: fault.message }
    }
  }

  (inventory, reader.names.filter(name => not column_names.has(name)))
}

fn Inventory.new() -> Inventory {
  var inventory = Inventory { entries: [], children: SideTable.new(), by_path: Map() }
  _ = inventory.push(Entry { path: "", parent: none, file: none })
  inventory
}

pub fn Inventory.find(self, path: Str) -> EntryId? { @by_path.get(path) }

pub fn Inventory.find_label(self, label: Str) -> EntryId? {
  claim if result is some(id) {
    @entries.get(Int(id)) is some(entry) and entry_label(entry) == label.bytes
  }

  id = try @find(if label == "./" { "" } else { label.trim_suffix("/") })
  if @entries[id].label() == label { id } else { none }
}

pub fn Inventory.folders_above(self, id: EntryId) -> List<EntryId> {
  var folders = List<EntryId>(), child = id
  while @entries[child].parent is some(folder) {
    folders.push(folder)
    child = folder
  }

  folders
}

pub fn Inventory.path_in(self, folder: EntryId, name: Str) -> Text {
  if folder.parent is none { name } else { "{folder.path}/{name}" }
}

fn cell(row: csv.Reader, column: Str) -> Str? {
  from row

  text = (try row.get(column)).trim()
  if text.is_empty() { none } else { text }
}

fn read_file(row: csv.Reader) -> Listed {
  var file = Listed { size: cell(row, "size")?.parse_digits(10) else fail Fault.bad_size }
  if cell(row, "modified") is some(text) {
    file.modified = dates.parse(text) else fail Fault.bad_date
  }

  if cell(row, "checksum") is some(text) {
    sum = checksum.parse(text) else fail Fault.bad_checksum

    // Every empty file has that checksum, so it says no more than the size does.
    if file.size > 0 or not sum.is_of_nothing() { file.checksum = sum }
  }

  file
}

// A path that ends in a slash is a folder's, and the rest of its row isn't read.
fn Inventory.add_row(edit self, row: csv.Reader) {
  written = row.get("path") else panic("the header has a path")
  var names = written.split('/').list()
  if written.is_empty() or names.has("..") or names.last() == "." { fail Fault.bad_path }
  file_name = names.pop() else panic("a split has at least one part")

  var folder = EntryId(0)
  for name in names {
    invariant if @entries.get(Int(folder)) is some(reached) { reached.file is none }

    if name is "" | "." { continue }
    path = @path_in(folder, name)
    folder = @find(path) else @push(Entry { path, parent: folder, file: none })
    if folder.file is not none { fail Fault.inside_file }
  }

  if file_name.is_empty() { return }
  path = @path_in(folder, file_name)
  if @by_path.has(path) { fail Fault.repeated_path }
  _ = @push(Entry { path, parent: folder, file: read_file(row) })
}

fn Inventory.push(edit self, take entry: Entry) -> EntryId {
  proved require entry.is_well_named() and not @by_path.has(entry.path)
  proved require if entry.parent is some(parent) {
    Int(parent) < @entries.size
      and @entries[parent].file is none
      and entry.is_named_after(@entries[parent])
  } else {
    entry.file is none
  }

  id = EntryId(@entries.size)
  if entry.parent is some(parent) { @children[parent].push(id) }
  @by_path[entry.path] = id
  @children.push([])
  @entries.push(entry)
  id
}
