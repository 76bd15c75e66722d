// How the report's claims follow from a deduction.
part of report

spec fn differ_only_in_dates(scanned: [Item], judged: [Item]) -> Bool {
  scanned.size == judged.size and every at, item in judged {
    item.path == scanned[at].path
      and item.has_kept_name == scanned[at].has_kept_name
      and item.decisions == scanned[at].decisions
      and item.file?.size == scanned[at].file?.size
      and item.file?.checksums == scanned[at].file?.checksums
      and (item.file?.modified is none or item.file?.modified == scanned[at].file?.modified)
  }
}

proof fn shows_just_the_matches(identified: [Identified], deduced: Deduction) {
  spec ids = matched(deduced, deduced.recovery.items.size)

  require identified.size == ids.size
  require every at, found in identified {
    any id: ItemId { Int(id) == ids[at] and found.shows_match(deduced, id) }
  }

  claim every found in identified {
    any id: ItemId { found.shows_match(deduced, id) }
  }

  claim every id, _ in deduced.matches.by_item {
    any found in identified { found.shows_match(deduced, id) }
  }

  claim every later, found in identified {
    every earlier in 0..later { identified[earlier].original.entry != found.original.entry }
  }

  promises.labels_differ(deduced.inventory)
  spec all = range_list(0, deduced.recovery.items.size)
  prove every id, _ in deduced.matches.by_item { all[Int(id)] == Int(id) }
  prove every id, _ in deduced.matches.by_item { ids.has(Int(id)) }
}

proof fn names_no_twin(
  identified: [Identified],
  deduced: Deduction,
  entries: [Entry],
  scanned: [Item],
) {
  require every found in identified {
    any id: ItemId { found.shows_match(deduced, id) }
  }

  require entries == deduced.inventory.entries
  require every entry in entries {
    is_kept(entry.name(), scanned) == is_kept(entry.name(), deduced.recovery.items)
      and is_singled_out(entry, scanned) == is_singled_out(entry, deduced.recovery.items)
  }

  claim every found in identified {
    every a in entries {
      every b in entries {
        if are_twins(a, b, scanned) { found.original.entry.bytes != entry_label(a) }
      }
    }
  }

  promises.labels_differ(deduced.inventory)
  prove every found in identified {
    every a, entry in deduced.inventory.entries {
      every b, _ in deduced.inventory.entries {
        if are_tied(EntryId(a), EntryId(b), deduced.inventory, deduced.recovery.items) {
          found.original.entry.bytes != entry_label(entry)
        }
      }
    }
  }
}

proof fn names_each_recognized_item(identified: [Identified], deduced: Deduction, scanned: [Item]) {
  require every id, _ in deduced.matches.by_item {
    any found in identified { found.shows_match(deduced, id) }
  }

  require differ_only_in_dates(scanned, deduced.recovery.items)
  claim every item in scanned {
    every decision in item.decisions {
      if decision.verdict is :same_as {
        any found in identified {
          found.recovered.bytes == item_label(item) and found.original.entry == decision.entry
        }
      }
    }
  }

  prove every at, item in scanned {
    if was_recognized(item) {
      any id, _ in deduced.matches.by_item { Int(id) == at }
    }
  }
}

proof fn matches_are_sound(
  identified: [Identified],
  deduced: Deduction,
  entries: [Entry],
  scanned: [Item],
  dates: DateJudgment,
) {
  require every found in identified {
    any id: ItemId { found.shows_match(deduced, id) }
  }

  require entries == deduced.inventory.entries
    and differ_only_in_dates(scanned, deduced.recovery.items)
  require if dates is :taken_as(:kept) | :unsure(_, _) {
    every at, item in scanned {
      item.file?.modified == deduced.recovery.items[at].file?.modified
    }
  }

  claim every found in identified { is_sound_match(found, scanned, entries, dates) }
}

proof fn candidates_are_sound(
  doubtful: [Doubtful],
  deduced: Deduction,
  entries: [Entry],
  scanned: [Item],
) {
  require every found in doubtful {
    any id: ItemId { found.shows_candidates(deduced, id) }
  }

  require entries == deduced.inventory.entries
    and differ_only_in_dates(scanned, deduced.recovery.items)
  claim every found in doubtful { has_sound_candidates(found, scanned, entries) }

  prove every at, item in scanned {
    every entry in entries {
      judged = deduced.recovery.items[at]
      item_label(item) == item_label(judged)
        and may_be(item, entry) == may_be(judged, entry)
        and is_permitted(item, entry) == is_permitted(judged, entry)
    }
  }
}
