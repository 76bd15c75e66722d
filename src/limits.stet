// What the archivist's `in` and `not` leave of an item's candidates.
import ./choices { Choices, Pools }
import ./inventory { EntryId }
import ./recovery { Item }

// Remembers the folders within each one that an `in` names, so that items share what's left.
pub type Limiter { subtrees: Map<Text, Choices> = Map() }

pub fn Limiter.new() -> Limiter { Limiter {} }

pub fn Limiter.allowed(edit self, item: Item, take choices: Choices, edit pools: Pools) -> Choices {
  var left = choices

  // Which pools are shared can decide which rival is named, so it mustn't go by the rows' order.
  for decision in item.decisions.sorted_by(made => (Int(made.verdict), made.entry[..])) {
    match decision.verdict {
      :below => {
        folders = @subtrees.get_or_insert_by(
          decision.entry,
          () => subtree(decision.entry_in(pools.inventory), edit pools),
        )
        left = pools.within(left, folders)
      }
      :other_than => left = pools.except(left, decision.entry_in(pools.inventory))
      :same_as | :unlisted => panic("a settled item has no candidates to limit")
    }
  }

  left
}

// The folder, and all of those below it.
fn subtree(top: EntryId, edit pools: Pools) -> Choices {
  inventory = pools.inventory
  var folders = List<EntryId>(), waiting: List<EntryId> = [top]
  while waiting.pop() is some(id) {
    if inventory.entries[id].file is not none { continue }
    folders.push(id)
    waiting.extend(inventory.children[id])
  }

  pool = pools.add(folders.sorted())
  pools.union([pool])
}
