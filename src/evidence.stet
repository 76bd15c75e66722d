// The record of how an item's candidates were narrowed.

pub type Reason =
  | size
  | name
  | date
  | checksum_conflict
  | same_contents  // The checksum brought back an entry whose name or date differs.

// `left` is the number of candidates after the step.
pub data Step { reason: Reason, left: Int }
