// Narrows the shortlists against each other, until nothing more follows.
//
// It works in rounds, and decides all of a round's matches before it acts on any. So the result
// doesn't depend on the order of the files or of the inventory.
part structure

import ./choices { Choices, Pools, Sieve }
import ./clues { Support }
import ./evidence { Reason, Step }
import ./inventory { EntryId, Inventory }
import ./matches { Matches, is_verified }
import ./recovery { ItemId, Recovery }
import ./shortlist { Shortlist }

pub type Deduction {
  pub readonly inventory: read Inventory,
  pub readonly recovery: read Recovery,
  pub readonly pools: Pools,
  pub readonly lists: SideTable<ItemId, Shortlist>,
  pub readonly matches: Matches,
}

pub fn deduce(inventory: Inventory, recovery: Recovery) -> Deduction {
  var pools = Pools(inventory)
  lists = shortlist.shortlists(inventory, recovery, edit pools)
  matches = Matches(recovery.items, inventory.entries)
  var deduction = Deduction { inventory, recovery, pools, lists, matches }
  deduction.run()
  deduction
}

fn Deduction.run(edit self) {
  loop {
    @narrow_by_structure()
    if not @match_certain() { return }
    @strike_taken()
  }
}

// The items that have candidates, but no match yet.
pub fn Deduction.open_items(self) -> List<ItemId> {
  var open = List<ItemId>()
  for id: ItemId, _ in @recovery.items {
    if @lists[id].choices.size > 0 and not @matches.by_item.has(id) { open.push(id) }
  }

  open
}

fn Deduction.narrow(edit self, id: ItemId, take choices: Choices, reason: Reason) {
  edit list = @lists[id]
  if choices.size == list.choices.size { return }

  // One step stands for all the entries that other items took in a row.
  if reason is :taken(_) and list.steps.last()?.reason is some(:taken(_)) { _ = list.steps.pop() }
  list.steps.push(Step { reason, left: choices.size })
  list.choices = choices
}

fn Deduction.support(self, id: ItemId, entry: EntryId) -> Support {
  clues.fit(@recovery.items[id], @inventory.entries[entry]).support()
}

// Matches each item that's down to one candidate, unless it has a rival for it that fits as well.
// Returns whether there were any.
fn Deduction.match_certain(edit self) -> Bool {
  var claims = Map<EntryId, List<ItemId>>()
  for id in @open_items() {
    if @pools.only(@lists[id].choices) is some(entry) { claims.get_or_insert(entry, []).push(id) }
  }

  winners = claims.filter_map((entry, rivals) => (try @winner(entry, rivals), entry, rivals))
  for (winner, entry, rivals) in winners {
    if not @matches.add(winner, entry) { panic("a winner is verified, and its entry is free") }
    if rivals.first_where(rival => rival != winner) is some(rival) {
      @lists[winner].steps.push(Step { reason: :better_than(rival), left: 1 })
    }
  }

  not winners.is_empty()
}

fn Deduction.winner(self, entry: EntryId, rivals: [ItemId]) -> ItemId? {
  best = rivals[try clues.clear_winner(rivals.map(id => @support(id, entry)))]
  if is_verified(@recovery.items[best], @inventory.entries[entry]) { best } else { none }
}

fn Deduction.strike_taken(edit self) {
  var sieve = Sieve()
  for id in @open_items() {
    (free, some(taken)) = @pools.sift(
      @lists[id].choices,
      edit sieve,
      entry => not @matches.by_entry.has(entry),
    ) else continue
    @narrow(id, free, :taken(taken))
  }
}
