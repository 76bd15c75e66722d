// Decides whose dates survived the recovery, since some tools keep them and others don't.
import ./checksum { Checksum }
import ./dates { Stamp }
import ./inventory { Inventory }
import ./recovery { Found, Recovery }

pub table Dating | description: Str {
  kept           | "a date that differs rules an entry out"
  mixed          | "a date that fits no entry of its size is ignored"
  lost           | "no date was used"
}

// Removes the dates that are no evidence, and returns the setting that it went by.
pub fn forget_reset_dates(
  edit recovery: Recovery,
  inventory: Inventory,
  chosen: Dating?,
) -> Dating {
  listed = ListedDates(inventory)
  dating = chosen else listed.guess(recovery)
  match dating {
    :kept => {}
    :mixed => recovery.forget_dates(file => not listed.has_date_of(file))
    :lost => recovery.forget_dates(_ => true)
  }

  dating
}

type ListedDates {
  with_size: Set<(Int, Stamp)> = Set(),
  by_checksum: Map<Checksum, Set<Stamp>> = Map(),
}

fn ListedDates.new(inventory: Inventory) -> ListedDates {
  var listed = ListedDates {}
  for entry in inventory.entries {
    file = entry.file else continue
    stamp = file.modified else continue
    listed.with_size.add((file.size, stamp))
    if file.checksum is some(sum) { listed.by_checksum.get_or_insert(sum, Set()).add(stamp) }
  }

  listed
}

fn ListedDates.has_date_of(self, file: Found) -> Bool {
  file.modified is some(date) and date.stamps().any(stamp => @with_size.has((file.size, stamp)))
}

// A reset date fits no entry. But in the wrong time zone, each hourly recording has the date of its
// neighbor, which only the files that are known by checksum can reveal.
fn ListedDates.guess(self, recovery: Recovery) -> Dating {
  var has_any_fit = false, right = 0, wrong = 0
  for item in recovery.items {
    file = item.file else continue
    date = file.modified else continue
    if not @has_date_of(file) { continue }
    has_any_fit = true
    for sum in file.checksums {
      true_dates = @by_checksum.get(sum) else continue
      if date.stamps().any(stamp => true_dates.has(stamp)) { right += 1 } else { wrong += 1 }
    }
  }

  if has_any_fit and right >= wrong { :kept } else { :lost }
}
