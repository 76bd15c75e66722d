// What the archivist decided after listening, read from CSV.
import csv
import ./inventory { EntryId, Inventory }
import ./promises { entry_label, item_label }
import ./recovery { Item, Recovery }

pub table Verdict | word: Str {
  same_as         | "is"
  below           | "in"
  other_than      | "not"
  unlisted        | "unlisted"
}

// The paths are labels, as in the report. `entry` is empty if the item is unlisted.
pub data Decision { line: Int, recovered: Text, verdict: Verdict, entry: Text }

pub data BadDecision { line: Int, message: Text }

const column_names: List<Text> = ["recovered", "verdict", "entry"]

// Returns the decisions without their repeats, and the names of the columns that it didn't use.
pub fn parse(text: Str) -> (List<Decision>, List<Text>) {
  read_rows(text) catch csv.ParseError(e) {
    fail BadDecision { line: e.line, message: "{e.kind.message()}" }
  }
}

fn read_rows(text: Str) -> (List<Decision>, List<Text>) {
  var reader = csv.named_reader(text, csv.guess_separator(text))
  reader.rename_columns(heading => heading.trim().lower_ascii())
  if not column_names.all(name => reader.names.has(name)) {
    fail BadDecision {
      line: 1,
      message: "the first row must name the columns recovered, verdict and entry",
    }
  }

  var decisions = Map<(Text, Verdict, Text), Decision>()
  while reader.next() {
    decision = read_row(reader)
    _ = decisions.get_or_insert((decision.recovered, decision.verdict, decision.entry), decision)
  }

  (decisions.values(), reader.names.filter(name => not column_names.has(name)))
}

fn cell(row: csv.Reader, column: Str) -> Text {
  row.get(column) else panic("the header has every column")
}

fn read_row(row: csv.Reader) -> Decision {
  (line, word, entry) = (row.line, cell(row, "verdict"), cell(row, "entry"))
  verdict = Verdict.all.first_where(known => known.word == word.trim())
    else fail BadDecision { line, message: "the verdict must be is, not, in or unlisted" }
  if verdict is :unlisted and not entry.is_empty() {
    fail BadDecision { line, message: "the entry must be left empty for an unlisted item" }
  }

  Decision { line, recovered: cell(row, "recovered"), verdict, entry }
}

fn Decision.refusal(self, message: Str) -> BadDecision { BadDecision { line: @line, message } }

fn Decision.missing(self, label: Str, place: Str) -> BadDecision {
  @refusal("{place} has no {if label.ends_with("/") { "folder" } else { "file" }} \"{label}\"")
}

// Fails if the decision's entry isn't there, or can't be said of the item.
fn Decision.check_entry(self, item: Item, inventory: Inventory) {
  if @verdict is :unlisted { return }
  id = inventory.find_label(@entry) else fail @missing(@entry, "the inventory")
  is_folder = inventory.entries[id].file is none
  if @verdict is :below {
    if not is_folder {
      fail @refusal("\"{@entry}\" is a file, so nothing was in it")
    }
  } else if is_folder != (item.file is none) {
    fail @refusal("one path is a file, and the other is a folder")
  }

  if @verdict is :same_as and item.is_container {
    fail @refusal("\"{@recovered}\" is a container, so it can't be identified")
  }
}

// Takes the labels of an entry and a folder.
fn is_below(entry: Str, folder: Str) -> Bool {
  entry != folder and (folder == "./" or entry.starts_with(folder))
}

// Two decisions on one item clash if either rules the other out.
fn Decision.rules_out(self, other: Decision) -> Bool {
  match @verdict {
    :same_as => other.verdict is :same_as and other.entry != @entry
    :below => other.verdict is :same_as and not is_below(other.entry, @entry)
    :other_than => other.verdict is :same_as and other.entry == @entry
    :unlisted => other.verdict is :same_as | :below
  }
}

fn Decision.clash(self, earlier: Decision) -> BadDecision {
  said = match earlier.verdict {
    :same_as => "is \"{earlier.entry}\""
    :below => "was in \"{earlier.entry}\""
    :other_than => "isn't \"{earlier.entry}\""
    :unlisted => "isn't in the inventory"
  }

  @refusal("this clashes with line {earlier.line}, which says that \"{earlier.recovered}\" {said}")
}

// Whether each decision is with the item that it names, and no item has any other.
pub spec fn are_attached(decisions: [Decision], items: [Item]) -> Bool {
  (every decision in decisions {
    any item in items { item.decisions.has(decision) }
  })
    and every item in items {
      every decision in item.decisions {
        decisions.has(decision) and decision.recovered.bytes == item_label(item)
      }
    }
}

// Gives each decision to its item, or fails at the first bad one.
pub fn attach(decisions: [Decision], inventory: Inventory, edit recovery: Recovery) {
  proved require every item in recovery.items { item.decisions.is_empty() }
  claim if succeeds { are_attached(decisions, recovery.items) }
  claim recovery.items.size == (old recovery).items.size and every at, item in recovery.items {
    item.path == (old recovery).items[at].path and item.file == (old recovery).items[at].file
  }

  var holders = Map<Text, Decision>()
  for at, decision in decisions {
    invariant are_attached(decisions[..at], recovery.items)

    id = recovery.find_label(decision.recovered)
      else fail decision.missing(decision.recovered, "the surveyed folder")
    item = recovery.items[id]
    decision.check_entry(item, inventory)
    for earlier in item.decisions {
      if decision.rules_out(earlier) or earlier.rules_out(decision) { fail decision.clash(earlier) }
    }

    if decision.verdict is :same_as {
      first = holders.get_or_insert(decision.entry, decision)
      if first.recovered != decision.recovered { fail decision.clash(first) }
    }

    recovery.add_decision(id, decision)
  }
}

// The entry of a decision that an item has been given.
pub fn Decision.entry_in(self, inventory: Inventory) -> EntryId {
  claim inventory.entries.get(Int(result)) is some(entry) and entry_label(entry) == @entry.bytes

  inventory.find_label(@entry) else panic("a decision's entry was found when it was attached")
}

// Fails at the first `is` whose entry has a checksum that its file wasn't seen to have.
pub fn check_checksums(recovery: Recovery, inventory: Inventory) {
  refusals = recovery.items.filter_map(item => checksum_refusal(item, inventory))
  if refusals.min_by(refusal => refusal.line) is some(first) { fail first }
}

fn checksum_refusal(item: Item, inventory: Inventory) -> BadDecision? {
  decision = try item.decision(:same_as)
  sum = try item.recognized_checksum(inventory)
  if item.checksums().has(sum) { return none }
  fault = if item.checksums().is_empty() { "couldn't be read to check" } else { "doesn't have" }
  decision.refusal("\"{decision.recovered}\" {fault} the checksum of \"{decision.entry}\"")
}
