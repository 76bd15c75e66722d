// The terms in which the survey's claims are stated. They don't use the code's comparisons of
// sizes, dates, checksums or decisions.
import ./decisions { Decision }
import ./inventory { Entry, Inventory }
import ./recovery { Item }

// How the report writes an item's path.
pub spec fn item_label(item: Item) -> [u8] {
  if item.file is none { item.path.bytes + ['/'] } else { item.path.bytes }
}

pub spec fn entry_label(entry: Entry) -> [u8] {
  if entry.parent is none { return ['.', '/'] }
  if entry.file is none { entry.path.bytes + ['/'] } else { entry.path.bytes }
}

pub proof fn labels_differ(inventory: Inventory) {
  claim every at, entry in inventory.entries {
    every other_at, other in inventory.entries {
      at == other_at or entry_label(entry) != entry_label(other)
    }
  }
}

pub spec fn has_checksum_of(item: Item, entry: Entry) -> Bool {
  item.file is some(found) and entry.file?.checksum is some(sum) and found.checksums.has(sum)
}

// Both are folders, or the file has the entry's size, and its checksum if it has one.
pub spec fn is_confirmed(item: Item, entry: Entry) -> Bool {
  item.file?.size == entry.file?.size
    and (entry.file?.checksum is none or has_checksum_of(item, entry))
}

pub spec fn has_other_date(item: Item, entry: Entry) -> Bool {
  item.file?.modified is some(date)
    and entry.file?.modified is some(stamp)
    and not date.agrees_with(stamp)
}

pub spec fn has_name_or_date_of(item: Item, entry: Entry) -> Bool {
  item.kept_name() == entry.name()
    or (item.file?.modified is some(date)
      and entry.file?.modified is some(stamp)
      and date.agrees_with(stamp))
}

// Neither the size nor the checksum conflicts. A file that wasn't read may have any checksum.
pub spec fn may_be(item: Item, entry: Entry) -> Bool {
  is_confirmed(item, entry)
    or (item.file is some(found) and found.size == entry.file?.size and found.checksums.is_empty())
}

// Whether the decision lets its item be the entry with this label.
pub spec fn permits(decision: Decision, label: [u8]) -> Bool {
  named = decision.entry.bytes
  match decision.verdict {
    :same_as => label == named
    :other_than => label != named
    :below => label != named and is_within(label, named)
    :unlisted => false
  }
}

pub spec fn is_within(label: [u8], folder: [u8]) -> Bool {
  folder == ['.', '/'] or folder.is_prefix_of(label)
}

pub spec fn is_permitted(item: Item, entry: Entry) -> Bool {
  every decision in item.decisions { permits(decision, entry_label(entry)) }
}

pub spec fn was_recognized(item: Item) -> Bool {
  any decision in item.decisions { decision.verdict is :same_as }
}

// Two files of one folder that nothing tells apart: they're listed with the same size, date and
// checksum, no item has kept the name of either, and no decision names either.
pub spec fn are_twins(a: Entry, b: Entry, items: [Item]) -> Bool {
  a.path != b.path
    and a.parent == b.parent
    and a.file is not none
    and a.file == b.file
    and not is_kept(a.name(), items)
    and not is_kept(b.name(), items)
    and not is_singled_out(a, items)
    and not is_singled_out(b, items)
}

pub spec fn is_singled_out(entry: Entry, items: [Item]) -> Bool {
  any item in items {
    any decision in item.decisions { decision.entry.bytes == entry_label(entry) }
  }
}

pub spec fn is_kept(name: Str, items: [Item]) -> Bool {
  any item in items { item.kept_name() == name }
}

// Whether the paths of twins are both in the list, or neither is.
pub spec fn keeps_twins_together(labels: [Text], entries: [Entry], items: [Item]) -> Bool {
  every a in entries {
    every b in entries {
      if are_twins(a, b, items) and lists(labels, a) { lists(labels, b) }
    }
  }
}

pub spec fn lists(labels: [Text], entry: Entry) -> Bool {
  any label in labels { label.bytes == entry_label(entry) }
}
