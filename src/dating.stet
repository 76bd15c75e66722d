// Decides whose dates survived the recovery, since some tools keep them and others don't.
import ./checksum { Algorithm, Checksum }
import ./dates { Stamp }
import ./inventory { Inventory }
import ./recovery { Found, Recovery }

pub table Dating | description: Str {
  kept           | "a date that differs rules an entry out"
  mixed          | "a date that fits no entry of its size is ignored"
  lost           | "no date was used"
}

// What the survey made of the dates.
pub type DateJudgment = taken_as(Dating) | shifted | unsure(odd_files: Int, shifted_files: Int)

pub fn DateJudgment.name(self) -> Str {
  match self {
    :taken_as(dating) => dating.name
    :shifted => Dating.lost.name
    :unsure(_, _) => "unsure"
  }
}

// Removes the dates that are no evidence, and marks those that may be none.
pub fn judge_dates(edit recovery: Recovery, inventory: Inventory, chosen: Dating?) -> DateJudgment {
  // A date can only be overlooked if the archivist or the report says so.
  claim if result is :taken_as(:kept) | :unsure(_, _) {
    recovery.items.size == (old recovery).items.size and every at, item in recovery.items {
      item.file?.modified == (old recovery).items[at].file?.modified
    }
  }

  claim if chosen is some(dating) { result == :taken_as(dating) }
  claim if result is :taken_as(:mixed) { chosen == :mixed }

  // A date can only be removed, and the rest of what was read stays as it is.
  claim recovery.items.size == (old recovery).items.size and every at, item in recovery.items {
    scanned = (old recovery).items[at]
    item.path == scanned.path
      and item.has_kept_name == scanned.has_kept_name
      and item.decisions == scanned.decisions
      and item.file?.size == scanned.file?.size
      and item.file?.checksums == scanned.file?.checksums
      and (item.file?.modified is none or item.file?.modified == scanned.file?.modified)
  }

  listed = ListedDates(inventory)
  judgment = if chosen is some(dating) {
    DateJudgment.taken_as(dating)
  } else {
    listed.guess(recovery)
  }

  match judgment {
    :taken_as(:kept) => {}
    :unsure(_, _) => recovery.mark_odd_dates(file => listed.is_odd(file))
    :taken_as(:mixed) => recovery.forget_dates(file => not listed.has_date_of(file))
    :taken_as(:lost) | :shifted => recovery.forget_dates(_ => true)
  }

  judgment
}

type ListedDates {
  with_size: Set<(Int, Stamp)> = Set(),
  dated_sizes: Set<Int> = Set(),
  summed_sizes: Set<(Int, Algorithm)> = Set(),
  by_checksum: Map<Checksum, Set<Stamp>> = Map(),
  by_unique_size: Map<Int, Stamp?> = Map(),  // none if several entries have that size
}

fn ListedDates.new(inventory: Inventory) -> ListedDates {
  var listed = ListedDates {}
  for entry in inventory.entries {
    file = entry.file else continue
    is_shared = listed.by_unique_size.has(file.size)
    listed.by_unique_size[file.size] = if is_shared { none } else { file.modified }
    if file.checksum is some(sum) { listed.summed_sizes.add((file.size, sum.algorithm)) }
    stamp = file.modified else continue
    listed.with_size.add((file.size, stamp))
    listed.dated_sizes.add(file.size)
    if file.checksum is some(sum) { listed.by_checksum.get_or_insert(sum, Set()).add(stamp) }
  }

  listed
}

fn ListedDates.has_date_of(self, file: Found) -> Bool {
  file.modified is some(date) and date.stamps().any(stamp => @with_size.has((file.size, stamp)))
}

fn ListedDates.is_odd(self, file: Found) -> Bool {
  @dated_sizes.has(file.size) and not @has_date_of(file)
}

// A reset date fits no entry. But in the wrong time zone, each hourly recording has the date of its
// neighbor, which only the files that are known by their size or their checksum can reveal.
fn ListedDates.guess(self, recovery: Recovery) -> DateJudgment {
  (agreeing, shifted) = @count_shifts(recovery)
  if shifted > agreeing { return :shifted }

  var has_any_fit = false, right = 0, wrong = 0
  for item in recovery.items {
    file = item.file else continue
    date = file.modified else continue
    if not @has_date_of(file) { continue }
    has_any_fit = true
    for sum in file.checksums {
      // A checksum that was only computed to check a decision mustn't sway the dates.
      if not @summed_sizes.has((file.size, sum.algorithm)) { continue }
      true_dates = @by_checksum.get(sum) else continue
      if date.stamps().any(stamp => true_dates.has(stamp)) { right += 1 } else { wrong += 1 }
    }
  }

  if not has_any_fit or wrong > right { return :taken_as(:lost) }
  odd_files = recovery.items.count(item => item.file is some(file) and @is_odd(file))
  if odd_files > 0 { :unsure(odd_files, shifted) } else { :taken_as(:kept) }
}

// A date that's further out than this was reset, or is another recording's.
const max_shift_seconds = 24 * 60 * 60

// Of the files with a size of their own, returns how many are on time, and how many a little out.
fn ListedDates.count_shifts(self, recovery: Recovery) -> (Int, Int) {
  var agreeing = 0, shifted = 0
  for item in recovery.items {
    file = item.file else continue
    date = file.modified else continue
    some(some(stamp)) = @by_unique_size.get(file.size) else continue
    seconds = date.seconds_from(stamp) else continue
    if date.stamps().has(stamp) {
      agreeing += 1
    } else if seconds <= max_shift_seconds {
      shifted += 1
    }
  }

  (agreeing, shifted)
}
