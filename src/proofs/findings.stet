// How the findings follow from a deduction.
part of findings

// The positions of the items that have a match, among the first `count`.
pub spec fn matched(deduction: Deduction, count: Int) -> [Int] {
  range_list(0, count).filter(at => any id, _ in deduction.matches.by_item { Int(id) == at })
}

pub spec fn Identified.shows_match(self, deduction: Deduction, id: ItemId) -> Bool {
  deduction.matches.by_item.get(id) is some(entry)
    and @recovered.bytes == item_label(deduction.recovery.items[id])
    and @original.entry.bytes == entry_label(deduction.inventory.entries[entry])
}

pub spec fn Doubtful.shows_candidates(self, deduction: Deduction, id: ItemId) -> Bool {
  deduction.recovery.items.get(Int(id)) is some(item)
    and not deduction.matches.by_item.has(id)
    and @recovered.bytes == item_label(item)
    and are_candidates(@candidates, deduction, id)
}

spec fn are_candidates(shown: [Comparison], deduction: Deduction, id: ItemId) -> Bool {
  every candidate in shown {
    any entry: EntryId {
      deduction.has_candidate(id, entry)
        and deduction.inventory.entries.get(Int(entry)) is some(listed)
        and candidate.entry.bytes == entry_label(listed)
    }
  }
}

pub spec fn are_fair(shown: [Comparison], deduction: Deduction, limit: Size) -> Bool {
  labels = shown.map(candidate => candidate.entry)
  shown.size == limit
    or keeps_twins_together(labels, deduction.inventory.entries, deduction.recovery.items)
}

pub spec fn Findings.accounts_for(self, items: [Item]) -> Bool {
  reported = @identified.map(found => found.recovered.bytes)
    + @doubtful.map(found => found.recovered.bytes)
    + @unmatched.map(found => found.recovered.bytes)
  is_permutation(reported, items.map(item => item_label(item)))
}
