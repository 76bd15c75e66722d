// All that the survey learns of the recovered files before it compares them with the inventory.
import io
import zone
import ./decisions { Decision, are_attached }
import ./disk { Listing, Skipped, was_summed }
import ./inventory { Inventory }
import ./recovery { Naming, Recovery }

pub data Scan { recovery: Recovery, skipped: List<Skipped> }

pub fn Scan.new(
  top: io.Folder,
  listing: Listing,
  inventory: Inventory,
  naming: Naming,
  archive_zone: zone.Zone,
  decided: [Decision],
) -> Scan {
  claim never uses files except [files.read]
  claim if succeeds { listing.shows(result.recovery.items) }
  claim if succeeds {
    every item in result.recovery.items { was_summed(item) }
  }

  claim if succeeds { are_attached(decided, result.recovery.items) }

  // The decisions come first, since an `is` can need a checksum, and a slip should cost no reading.
  var recovery = listing.recovery(naming, archive_zone)
  decisions.attach(decided, inventory, edit recovery)
  unread = disk.add_checksums(top, listing, inventory, edit recovery)
  decisions.check_checksums(recovery, inventory)

  var skipped = listing.failures + listing.special_files() + unread
  skipped.sort_by(each_skipped => each_skipped.path[..])
  Scan { recovery, skipped }
}
