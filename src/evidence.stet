// The record of how an item's candidates were narrowed. The deduction only writes it, so no verdict
// depends on a step. package.stet lets only the findings read it.
import ./inventory { EntryId }
import ./recovery { ItemId }

pub type Reason =
  | recognized(line: Int)
  | unlisted(line: Int)
  | size
  | name
  | date
  | checksum_conflict
  | same_contents  // The checksum brought back an entry whose name or date differs.
  | limited        // by the archivist's `in` and `not`
  | checksum_preferred
  | holds(child: ItemId)
  | inside(folder: ItemId)
  | reinstated(folder: ItemId)  // The checksum brought back an entry that the folder ruled out.
  | nothing_inside_fits
  | contents_conflict
  | taken(example: EntryId)
  | better_than(rival: ItemId)
  | detached(folder: ItemId)
  | in_doubt(Doubt)

// Why an item's only candidate isn't a firm match.
pub type Doubt =
  | unverified
  | different_date
  | empty
  | out_of_place
  | elsewhere
  | surplus
  | resembles(EntryId)
  | rival(ItemId)

// `left` is the number of candidates after the step.
pub data Step { reason: Reason, left: Int }

pub type Evidence { written: List<Step> }

pub fn Evidence.new(take steps: List<Step> = []) -> Evidence { Evidence { written: steps } }

pub fn Evidence.add(edit self, step: Step) {
  // One step stands for all the entries that other items took in a row.
  if step.reason is :taken(_) and @written.last()?.reason is some(:taken(_)) { _ = @written.pop() }
  @written.push(step)
}

pub fn Evidence.add_if_first(edit self, step: Step) {
  if @written.is_empty() { @written.push(step) }
}

pub fn Evidence.steps(self) -> [Step] { @written }
