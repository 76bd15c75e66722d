// Makes the matches that are certain, and strikes their entries from the other shortlists.
part of deduction

// Every pass begins with these, so no distrust can undo them.
fn recognized_matches(inventory: Inventory, recovery: Recovery) -> Matches {
  claim result.items == recovery.items and result.entries == inventory.entries
  claim follows_decisions(result)
  claim every entry, _ in result.by_entry {
    is_singled_out(inventory.entries[entry], recovery.items)
  }

  var matches = Matches(recovery.items, inventory.entries)
  for id: ItemId, item in recovery.items {
    invariant every at, done in recovery.items[..Int(id)] {
      if was_recognized(done) {
        any holder, _ in matches.by_item { Int(holder) == at }
      }
    }

    invariant every holder, entry in matches.by_item {
      is_permitted(recovery.items[holder], inventory.entries[entry])
        and is_singled_out(inventory.entries[entry], recovery.items)
    }

    decision = item.decision(:same_as) else continue
    if not matches.add(id, decision.entry_in(inventory)) { panic("bad decisions were refused") }
  }

  matches
}

// For each entry, the open items that have no other candidate.
fn Deduction.claims(self) -> Map<EntryId, List<ItemId>> {
  claim every entry, rivals in result {
    not @pools.has_twin(entry) and every id in rivals { may_pair(@matches, id, entry) }
  }

  var claims = Map<EntryId, List<ItemId>>()
  for id in @open_items() {
    if @pools.only(@lists[id].choices) is some(entry) { claims.get_or_insert(entry, []).push(id) }
  }

  claims
}

// A file with an odd date gives way to one whose date fits the entry.
fn Deduction.contenders(self, entry: EntryId, rivals: [ItemId]) -> List<ItemId> {
  claim every id in result { rivals.has(id) }

  others = rivals.filter(id => not @recovery.items[id].has_odd_date())
  gives_way = others.size < rivals.size and others.any(id => @fit(id, entry).date is :agrees)
  if gives_way { others } else { rivals.list() }
}

// Returns whether it found any new matches.
fn Deduction.match_certain(edit self) -> Bool {
  winners = @claims()
    .filter_map((entry, rivals) => (try @winner(entry, @contenders(entry, rivals)), entry, rivals))
  prove every won in winners { may_pair(@matches, won.0, won.1) }
  for (winner, entry, rivals) in winners {
    invariant follows_decisions(@matches)

    if not @matches.add(winner, entry) { panic("a winner is verified, and its entry is free") }
    if rivals.first_where(rival => rival != winner) is some(rival) {
      @lists[winner].note(:better_than(rival))
    }
  }

  not winners.is_empty()
}

fn Deduction.winner(self, entry: EntryId, rivals: [ItemId]) -> ItemId? {
  claim if result is some(id) { rivals.has(id) }

  best = if @inventory.entries[entry].file is none {
    try @fullest_folder(rivals)
  } else {
    rivals[try clues.clear_winner(@rival_supports(rivals, entry))]
  }

  if @doubt(best, entry) is none { best } else { none }
}

// Rivals in one folder have the same neighbors, which speak for all of them or for none.
fn Deduction.rival_supports(self, rivals: [ItemId], entry: EntryId) -> List<Support> {
  backed_folders =
    Set.of(rivals.filter(id => @footing(id) is :backed).map(id => @recovery.items[id].parent))
  rivals.map(id => @fit(id, entry).support(folder: backed_folders.has(@recovery.items[id].parent)))
}

fn Deduction.strike_taken(edit self) {
  var sieve = Sieve()
  for id in @open_items() { @strike_taken_from(id, edit sieve) }
}

// The sieve is only good until the next match.
fn Deduction.strike_taken_from(edit self, id: ItemId, edit sieve: Sieve) {
  proved require sieve.is_for(@pools)
  claim sieve.is_for(@pools)

  (free, some(taken)) = @pools.sift(
    @lists[id].choices,
    edit sieve,
    entry => not @matches.by_entry.has(entry),
  ) else return
  @narrow(id, free, :taken(taken))
}
