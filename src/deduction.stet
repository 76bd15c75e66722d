// Narrows the shortlists against each other, until nothing more follows.
//
// It works in rounds, and decides all of a round's matches before it acts on any. So the result
// doesn't depend on the order of the files or of the inventory.
//
// The inventory is old, so evidence can conflict: files were moved, added or copied since. A pass
// that meets a conflict notes what to distrust and is thrown away, with all that followed from it.
// Distrust only grows, so some pass meets no conflict, and that one is the answer.
//
// This file has that plan, and the parts have the rules.
//   fitting     how well an item fits its candidates
//   structure   how a folder and its contents narrow each other
//   copies      which files wait, since another may be their original
//   matching    which matches are certain
//   doubts      why a last candidate isn't a match
//   preferring  when a checksum drops the entries that have none
//   surplus     what follows if there are more files than entries
//   overruling  what follows if a file's neighbors contradict its checksum
part copies, doubts, fitting, matching, overruling, preferring, structure, surplus

import ./choices { Choices, PoolId, Pools, Sieve }
import ./clues { Fit, Support }
import ./evidence { Doubt, Evidence, Reason, Step }
import ./inventory { EntryId, Inventory }
import ./matches { Matches, is_verified }
import ./promises { is_permitted, is_singled_out, was_recognized }
import ./recovery { ItemId, Recovery }
import ./shortlist { Shortlist, are_sound, suits }
import ./tangles { Tangle }

pub type Deduction {
  pub readonly inventory: read Inventory,
  pub readonly recovery: read Recovery,
  pub readonly pools: Pools,
  pub readonly lists: SideTable<ItemId, Shortlist>,
  pub readonly matches: Matches,
  witness_counts: Map<ItemId, Int> = Map(),  // for each folder, as of this round
  // For each file that may be a later copy, one that may be its original, as of this round.
  pub readonly originals: Map<ItemId, ItemId> = Map(),
  stakes: List<Stakes> = [],
  // For each file that's doubted as a damaged or second copy, the entry that it resembles.
  pub readonly resemblances: Map<ItemId, EntryId> = Map(),
  pub readonly distrust: Distrust,
}
  // The record of matches judges the very items and entries that are reported.
  claim @matches.items == @recovery.items and @matches.entries == @inventory.entries
  claim follows_decisions(@matches)
  // No item has a candidate that its decisions rule out, or that conflicts with its size or
  // checksum without having been recognized.
  claim identical(@pools.inventory, @inventory) and are_sound(@lists.items, @recovery.items, @pools)
  // Neither of two entries that nothing tells apart is matched.
  claim @pools.items == @recovery.items
    and every entry, _ in @matches.by_entry { not @pools.has_twin(entry) }
  claim every method {
    @recovery.items == old @recovery.items
      and @inventory.entries == old @inventory.entries
      and @pools.extends(old @pools)
  }

pub spec fn Deduction.has_candidate(self, id: ItemId, entry: EntryId) -> Bool {
  @lists.items.get(Int(id)) is some(list)
    and any pool in list.choices.parts { @pools.holds(pool, entry) }
}

// Whether each recognized item is matched, and no match contradicts a decision.
pub spec fn follows_decisions(matches: Matches) -> Bool {
  (every at, item in matches.items {
    if was_recognized(item) {
      any id, _ in matches.by_item { Int(id) == at }
    }
  }) and every id, entry in matches.by_item { may_pair(matches, id, entry) }
}

spec fn may_pair(matches: Matches, id: ItemId, entry: EntryId) -> Bool {
  if matches.items.get(Int(id)) is some(item) and matches.entries.get(Int(entry)) is some(listed) {
    is_permitted(item, listed)
  }
}

// All that one pass hands on to the next.
pub data Distrust {
  detached: Set<ItemId> = Set(),  // These neither narrow their folders nor are narrowed by them.
  // These may not be in the inventory, so they don't narrow their folders until they're matched.
  muted: Set<ItemId> = Set(),
  disputed: Set<EntryId> = Set(),  // Nothing is matched to these, since a surplus file fits too.
  stranders: Set<ItemId> = Set(),  // Preferring their checksums left a neighbor with no candidate.
  overruled: Set<ItemId> = Set(),  // These are only matched to entries that have their checksums.
  // These didn't go by their checksums while an overruled file was trusted. Preferring them now
  // could give another answer to what that file's match had settled.
  unsettled: Set<ItemId> = Set(),
}

pub fn deduce(inventory: Inventory, recovery: Recovery) -> Deduction {
  claim result.recovery.items == recovery.items and result.inventory.entries == inventory.entries

  var pools = Pools(inventory, recovery.items), distrust = Distrust {}
  lists = shortlist.shortlists(inventory, recovery, edit pools)
  loop {
    matches = recognized_matches(inventory, recovery)
    var pass = Deduction {
      inventory,
      recovery,
      pools,
      lists: copy lists,
      matches,
      distrust: copy distrust,
    }

    pass.run()
    if not pass.meets_conflict(distrust) {
      pass.conclude()
      return pass
    }

    pools = take pass.pools
    distrust = take pass.distrust
  }
}

// Each round narrows by structure, and then matches what's certain. A checksum is only preferred
// when nothing else follows, since the structure may still choose an entry that has none.
fn Deduction.run(edit self) {
  if not @matches.by_item.is_empty() { @strike_taken() }
  altered = @altered_files()
  @originals = @find_originals(altered, has_heard_folders: false)
  loop {
    @narrow_by_structure()
    if @review_copies(altered) { continue }
    if @match_certain() { @strike_taken() } else if not @prefer_checksums() { return }
  }
}

// What a pass is checked for once it has run. Distrust is never taken back, and one conflict can
// show up as several. So causes come before their effects, and the first check that distrusts
// anything ends the pass. Another order can give other verdicts.
type Check =
  // A stranded neighbor has no candidate, so a later check would take it for a surplus file.
  | stranded_neighbors
  // The contents of rival folders compete for the same entries, so they'd seem a surplus too.
  | rival_folders
  // An item that may not be in the inventory can have misled its folder, which the next two trust.
  | surplus
  // This undoes a match for the sake of a doubtful file, so that file's doubt has to be real.
  | odd_matches
  // Neighbors only overrule a checksum if nothing else is wrong with what they say.
  | overruled_files

// Whether the pass distrusts more than it began with, after running or after some check.
fn Deduction.meets_conflict(edit self, began_with: Distrust) -> Bool {
  for check in Check.all {
    if @distrust != began_with { break }
    match check {
      :stranded_neighbors => @withdraw_preferences()
      :rival_folders => @detach_from_rival_folders()
      :surplus => @distrust_surplus()
      :odd_matches => @dispute_odd_matches()
      :overruled_files => @review_overruled()
    }
  }

  @distrust != began_with
}

// Says what kept each item from a match. This changes no match, and distrusts nothing more.
fn Deduction.conclude(edit self) {
  for id in @distrust.detached {
    folder = @recovery.items[id].parent else panic("only what's in a folder is detached")
    @lists[id].note(:detached(folder))
  }

  // The others' doubts go by what the overruled files have in their folders, so those come last.
  overruled = @find_overruled()
  @note_doubts(except: Set.of(overruled.keys()))
  @reinstate(overruled)
}

// The items that have candidates, but no match yet.
pub fn Deduction.open_items(self) -> List<ItemId> {
  var open = List<ItemId>()
  for id: ItemId, _ in @recovery.items {
    if @lists[id].choices.size > 0 and not @matches.by_item.has(id) { open.push(id) }
  }

  open
}

spec fn Deduction.may_offer(self, id: ItemId, choices: Choices) -> Bool {
  if @recovery.items.get(Int(id)) is some(item) { suits(@pools, choices.parts, item) }
}

fn Deduction.narrow(edit self, id: ItemId, take choices: Choices, reason: Reason) {
  proved require @may_offer(id, choices)

  edit list = @lists[id]
  if choices.size != list.choices.size {
    list.choices = choices
    list.note(reason)
  } else if choices.size == 1 {
    // If the inventory has just one folder, no step narrows the list, but a match needs evidence.
    list.evidence.add_if_first(Step { reason, left: 1 })
  }
}
