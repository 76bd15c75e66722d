// What the archivist's `in` and `not` leave of an item's candidates.
part proofs/limits

import ./choices { Choices, PoolId, Pools }
import ./decisions { Decision }
import ./inventory { EntryId, Inventory }
import ./promises { entry_label, is_within, permits }
import ./recovery { Item }

// Remembers the folders within each one that an `in` names, so that items share what's left.
pub type Limiter { subtrees: Map<EntryId, Choices> = Map() }

pub fn Limiter.new() -> Limiter { Limiter {} }

pub fn Limiter.allowed(edit self, item: Item, choices: Choices, edit pools: Pools) -> Choices {
  proved require @is_right(pools) and every pool in choices.parts { pools.knows(pool) }
  claim pools.extends(old pools) and @is_right(pools) and pools.covers(choices.parts, result.parts)
  claim every decision in item.decisions { permits_all(decision, result.parts, pools) }

  // Which pools are shared can decide which rival is named, so it mustn't go by the rows' order.
  sorted = item.decisions.sorted_by(made => (Int(made.verdict), made.entry[..]))
  var left = copy choices
  for at, decision in sorted {
    invariant every done in sorted[..at] { permits_all(done, left.parts, pools) }

    left = @apply(decision, left, edit pools)
  }

  left
}

fn Limiter.apply(edit self, decision: Decision, choices: Choices, edit pools: Pools) -> Choices {
  proved require @is_right(pools) and every pool in choices.parts { pools.knows(pool) }
  claim pools.extends(old pools) and @is_right(pools) and pools.covers(choices.parts, result.parts)
  claim permits_all(decision, result.parts, pools)

  entry = decision.entry_in(pools.inventory)
  match decision.verdict {
    :below => {
      folders = @subtrees.get_or_insert_by(entry, () => subtree(entry, edit pools))
      pools.within(choices, folders)
    }
    :other_than => pools.except(choices, entry)
    :same_as | :unlisted => panic("a settled item has no candidates to limit")
  }
}

// The folder, and all of those below it.
fn subtree(top: EntryId, edit pools: Pools) -> Choices {
  proved require Int(top) < pools.inventory.entries.size
  claim pools.extends(old pools) and are_within(result.parts, top, pools)

  inventory = pools.inventory
  var folders = List<EntryId>(), waiting: List<EntryId> = [top]
  while waiting.pop() is some(id) {
    invariant every found in folders {
      lies_within(found, top, inventory) and inventory.entries[found].file is none
    }

    invariant every found in waiting { lies_within(found, top, inventory) }

    if inventory.entries[id].file is not none { continue }
    folders.push(id)
    waiting.extend(inventory.children[id])
  }

  pool = pools.add(folders.sorted())
  pools.union([pool])
}
