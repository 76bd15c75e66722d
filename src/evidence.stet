// The record of how an item's candidates were narrowed.
import ./inventory { EntryId }
import ./recovery { ItemId }

pub type Reason =
  | size
  | name
  | date
  | checksum_conflict
  | same_contents  // The checksum brought back an entry whose name or date differs.
  | holds(child: ItemId)
  | inside(folder: ItemId)
  | nothing_inside_fits
  | taken(example: EntryId)
  | better_than(rival: ItemId)

// `left` is the number of candidates after the step.
pub data Step { reason: Reason, left: Int }
