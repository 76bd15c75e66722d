// Narrows the shortlists against each other, until nothing more follows.
//
// It works in rounds, and decides all of a round's matches before it acts on any. So the result
// doesn't depend on the order of the files or of the inventory.
//
// The inventory is old, so evidence can conflict: files were moved, added or copied since. A pass
// that meets a conflict notes what to distrust and is thrown away, with all that followed from it.
// Distrust only grows, so some pass meets no conflict, and that one is the answer.
part copies, fitting, overruling, stranding, structure, surplus

import ./choices { Choices, PoolId, Pools, Sieve }
import ./clues { Fit, Support }
import ./evidence { Doubt, Reason }
import ./inventory { EntryId, Inventory }
import ./matches { Matches, is_verified }
import ./promises { is_permitted, is_singled_out, was_recognized }
import ./recovery { ItemId, Recovery }
import ./shortlist { Shortlist, are_sound, suits }
import ./tangles { Tangle }

pub type Deduction {
  pub readonly inventory: read Inventory,
  pub readonly recovery: read Recovery,
  pub readonly pools: Pools,
  pub readonly lists: SideTable<ItemId, Shortlist>,
  pub readonly matches: Matches,
  witness_counts: Map<ItemId, Int> = Map(),  // for each folder, as of this round
  // For each file that may be a later copy, one that may be its original, as of this round.
  pub readonly originals: Map<ItemId, ItemId> = Map(),
  stakes: List<Stakes> = [],
  pub readonly distrust: Distrust,
}
  // The record of matches judges the very items and entries that are reported.
  claim @matches.items == @recovery.items and @matches.entries == @inventory.entries
  claim follows_decisions(@matches)
  // No item has a candidate that its decisions rule out, or that conflicts with its size or
  // checksum without having been decided.
  claim identical(@pools.inventory, @inventory) and are_sound(@lists.items, @recovery.items, @pools)
  // Neither of two entries that nothing tells apart is matched.
  claim @pools.items == @recovery.items
    and every entry, _ in @matches.by_entry { not @pools.has_twin(entry) }
  claim every method {
    @recovery.items == old @recovery.items
      and @inventory.entries == old @inventory.entries
      and @pools.extends(old @pools)
  }

pub spec fn Deduction.has_candidate(self, id: ItemId, entry: EntryId) -> Bool {
  @lists.items.get(Int(id)) is some(list)
    and any pool in list.choices.parts { @pools.holds(pool, entry) }
}

// Whether each recognized item is matched, and no match contradicts a decision.
pub spec fn follows_decisions(matches: Matches) -> Bool {
  (every at, item in matches.items {
    if was_recognized(item) {
      any id, _ in matches.by_item { Int(id) == at }
    }
  }) and every id, entry in matches.by_item { may_pair(matches, id, entry) }
}

spec fn may_pair(matches: Matches, id: ItemId, entry: EntryId) -> Bool {
  if matches.items.get(Int(id)) is some(item) and matches.entries.get(Int(entry)) is some(listed) {
    is_permitted(item, listed)
  }
}

pub data Distrust {
  detached: Set<ItemId> = Set(),  // These neither narrow their folders nor are narrowed by them.
  // These may not be in the inventory, so they don't narrow their folders until they're matched.
  muted: Set<ItemId> = Set(),
  disputed: Set<EntryId> = Set(),    // Nothing is matched to these, since a surplus file fits too.
  unpreferred: Set<ItemId> = Set(),  // Preferring their checksums could cost a neighbor its entry.
  overruled: Set<ItemId> = Set(),    // These are only matched to entries that have their checksums.
}

pub fn deduce(inventory: Inventory, recovery: Recovery) -> Deduction {
  claim result.recovery.items == recovery.items and result.inventory.entries == inventory.entries

  var pools = Pools(inventory, recovery.items), distrust = Distrust {}
  lists = shortlist.shortlists(inventory, recovery, edit pools)
  loop {
    matches = decided_matches(inventory, recovery)
    var pass = Deduction {
      inventory,
      recovery,
      pools,
      lists: copy lists,
      matches,
      distrust: copy distrust,
    }

    pass.run()
    if pass.distrust == distrust { pass.withdraw_preferences() }
    if pass.distrust == distrust { pass.detach_from_rival_folders() }
    if pass.distrust == distrust { pass.distrust_surplus() }
    if pass.distrust == distrust { pass.dispute_odd_matches() }
    if pass.distrust == distrust { pass.distrust_neighbors() }
    if pass.distrust == distrust {
      pass.note_doubts()
      pass.reinstate_overruled()
    }

    if pass.distrust == distrust { return pass }
    pools = take pass.pools
    distrust = take pass.distrust
  }
}

// Every pass begins with these, so no distrust can undo them.
fn decided_matches(inventory: Inventory, recovery: Recovery) -> Matches {
  claim result.items == recovery.items and result.entries == inventory.entries
  claim follows_decisions(result)
  claim every entry, _ in result.by_entry {
    is_singled_out(inventory.entries[entry], recovery.items)
  }

  var matches = Matches(recovery.items, inventory.entries)
  for id: ItemId, item in recovery.items {
    invariant every at, done in recovery.items[..Int(id)] {
      if was_recognized(done) {
        any holder, _ in matches.by_item { Int(holder) == at }
      }
    }

    invariant every holder, entry in matches.by_item {
      is_permitted(recovery.items[holder], inventory.entries[entry])
        and is_singled_out(inventory.entries[entry], recovery.items)
    }

    decision = item.decision(:same_as) else continue
    if not matches.add(id, decision.entry_in(inventory)) { panic("bad decisions were refused") }
  }

  matches
}

fn Deduction.run(edit self) {
  if not @matches.by_item.is_empty() { @strike_taken() }
  altered = @altered_files()
  @originals = @find_originals(altered, has_heard_folders: false)
  loop {
    @narrow_by_structure()
    if @review_copies(altered) { continue }
    if @match_certain() { @strike_taken() } else if not @prefer_checksums() { return }
  }
}

// The items that have candidates, but no match yet.
pub fn Deduction.open_items(self) -> List<ItemId> {
  var open = List<ItemId>()
  for id: ItemId, _ in @recovery.items {
    if @lists[id].choices.size > 0 and not @matches.by_item.has(id) { open.push(id) }
  }

  open
}

spec fn Deduction.may_offer(self, id: ItemId, choices: Choices) -> Bool {
  if @recovery.items.get(Int(id)) is some(item) { suits(@pools, choices.parts, item) }
}

fn Deduction.narrow(edit self, id: ItemId, take choices: Choices, reason: Reason) {
  proved require @may_offer(id, choices)

  edit list = @lists[id]

  // If the inventory has just one folder, no step narrows the list, but a match needs its evidence.
  is_first_evidence = choices.size == 1 and list.steps.is_empty()
  if choices.size == list.choices.size and not is_first_evidence { return }

  // One step stands for all the entries that other items took in a row.
  if reason is :taken(_) and list.steps.last()?.reason is some(:taken(_)) { _ = list.steps.pop() }
  list.choices = choices
  list.note(reason)
}

// For each entry, the open items that have no other candidate.
fn Deduction.claims(self) -> Map<EntryId, List<ItemId>> {
  claim every entry, rivals in result {
    not @pools.has_twin(entry) and every id in rivals { may_pair(@matches, id, entry) }
  }

  var claims = Map<EntryId, List<ItemId>>()
  for id in @open_items() {
    if @pools.only(@lists[id].choices) is some(entry) { claims.get_or_insert(entry, []).push(id) }
  }

  claims
}

// A file with an odd date gives way to one whose date fits the entry.
fn Deduction.contenders(self, entry: EntryId, rivals: [ItemId]) -> List<ItemId> {
  claim every id in result { rivals.has(id) }

  others = rivals.filter(id => not @recovery.items[id].has_odd_date())
  gives_way = others.size < rivals.size and others.any(id => @fit(id, entry).date is :agrees)
  if gives_way { others } else { rivals.list() }
}

// Returns whether it found any new matches.
fn Deduction.match_certain(edit self) -> Bool {
  winners = @claims()
    .filter_map((entry, rivals) => (try @winner(entry, @contenders(entry, rivals)), entry, rivals))
  prove every won in winners { may_pair(@matches, won.0, won.1) }
  for (winner, entry, rivals) in winners {
    invariant follows_decisions(@matches)

    if not @matches.add(winner, entry) { panic("a winner is verified, and its entry is free") }
    if rivals.first_where(rival => rival != winner) is some(rival) {
      @lists[winner].note(:better_than(rival))
    }
  }

  not winners.is_empty()
}

fn Deduction.winner(self, entry: EntryId, rivals: [ItemId]) -> ItemId? {
  claim if result is some(id) { rivals.has(id) }

  best = if @inventory.entries[entry].file is none {
    try @fullest_folder(rivals)
  } else {
    rivals[try clues.clear_winner(@rival_supports(rivals, entry))]
  }

  if @doubt(best, entry) is none { best } else { none }
}

// Rivals in one folder have the same neighbors, which speak for all of them or for none.
fn Deduction.rival_supports(self, rivals: [ItemId], entry: EntryId) -> List<Support> {
  backed_folders =
    Set.of(rivals.filter(id => @footing(id) is :backed).map(id => @recovery.items[id].parent))
  rivals.map(id => @fit(id, entry).support(folder: backed_folders.has(@recovery.items[id].parent)))
}

// What would keep the item from its last candidate, even if it's no other item's last one.
fn Deduction.doubt(self, id: ItemId, entry: EntryId) -> Doubt? {
  item = @recovery.items[id]
  if @may_be_emptied(id) { return :empty }
  if not is_verified(item, @inventory.entries[entry]) {
    return if @fit(id, entry).may_be_newer() { :different_date } else { :unverified }
  }

  if item.file is none { return none }
  if @originals.get(id) is some(original) { return :rival(original) }
  if @distrust.disputed.has(entry) { return :surplus }

  support = @support(id, entry)
  if support.is_size_alone() and @footing(id) is :contradicted { return :out_of_place }
  :resembles(try @possible_original(id, support))
}

// A damaged or second copy of one recording mustn't get the name of another by elimination.
fn Deduction.possible_original(self, id: ItemId, support: Support) -> EntryId? {
  lookalike = try @lists[id].lookalike
  resemblance = @fit(id, lookalike).support()
  may_be_copy = if resemblance.checksum {
    is_repeat =
      support.folder and (support.name or support.date) and not @distrust.overruled.has(id)
    not support.checksum and not is_repeat
  } else {
    resemblance.outweighs(support)
  }

  if may_be_copy { lookalike } else { none }
}

fn Deduction.note_doubts(edit self) {
  for id in @distrust.detached {
    folder = @recovery.items[id].parent else panic("only what's in a folder is detached")
    @lists[id].note(:detached(folder))
  }

  for entry, rivals in @claims() {
    contenders = @contenders(entry, rivals)
    for id in rivals {
      doubt = @doubt(id, entry) else Doubt.rival(
        contenders.first_where(rival => rival != id) else panic("a sole claim wins")
      )
      @lists[id].note(:in_doubt(doubt))
      if doubt is :different_date and @possible_original(id, @support(id, entry)) is some(other) {
        @lists[id].note(:in_doubt(:resembles(other)))
      }
    }
  }
}

fn Deduction.strike_taken(edit self) {
  var sieve = Sieve()
  for id in @open_items() { @strike_taken_from(id, edit sieve) }
}

// The sieve is only good until the next match.
fn Deduction.strike_taken_from(edit self, id: ItemId, edit sieve: Sieve) {
  proved require sieve.is_for(@pools)
  claim sieve.is_for(@pools)

  (free, some(taken)) = @pools.sift(
    @lists[id].choices,
    edit sieve,
    entry => not @matches.by_entry.has(entry),
  ) else return
  @narrow(id, free, :taken(taken))
}

// An entry with no checksum may be a copy of one that has a file's checksum, so it stays a
// candidate for as long as the structure could still choose it. This then drops it, unless there
// are more such files than entries with their checksum, or that would strand a neighbor. Returns
// whether it dropped any.
fn Deduction.prefer_checksums(edit self) -> Bool {
  var demand = Map<PoolId, Int>(), proposals = List<(ItemId, Choices, Choices)>()
  for id in @open_items() {
    invariant every proposal in proposals { @may_offer(proposal.0, proposal.2) }

    fits = @fits(id, @lists[id].choices)
    confirmed = fits.filter(((_, support)) => support.checksum)
    for (pool, _) in confirmed { demand.increment(pool) }
    kept = fits.filter(((_, support)) => {
      support.checksum or not confirmed.any(((_, better)) => better.outweighs(support))
    })

    if kept.size < fits.size {
      proposals.push(
        (id, @pools.union(confirmed.map(fit => fit.0)), @pools.union(kept.map(fit => fit.0)))
      )
    }
  }

  var wanted_by = Map<EntryId, Int>()
  for pool, files in demand {
    for entry in @pools.members(pool) { wanted_by.get_or_insert(entry, 0) += files }
  }

  proposals.retain(((_, confirmed, _)) => {
    @pools.entries(confirmed)
      .all(entry => wanted_by.get(entry) is some(files) and files <= confirmed.size)
  })

  proposals.retain(((id, _, _)) => not @distrust.unpreferred.has(id))
  stranders = @find_stranders(proposals.map(((id, _, kept)) => (id, kept)))
  proposals.retain(((id, _, _)) => not stranders.has(id))

  for (id, _, kept) in proposals { @narrow(id, copy kept, :checksum_preferred) }
  not proposals.is_empty()
}
