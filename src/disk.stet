// Reads the recovered files. It works through one read-only handle on their top folder, follows no
// link, and opens nothing but folders and regular files.
import cores
import io
import zone
import ./checksum { Algorithm, Checksum, Summer }
import ./dates { FileDate }
import ./inventory { Inventory }
import ./recovery { Found, ItemId, Naming, Recovery }

// Something that the survey left out, or couldn't read all of.
pub data Skipped { path: Text, reason: Text, is_failure: Bool }

pub data Scan { recovery: Recovery, skipped: List<Skipped> }

data Job { item: ItemId, path: Text, stat: io.Stat, algorithms: List<Algorithm> }
type Reading = summed(List<Checksum>) | failed(io.Error)

pub fn scan(top: io.Folder, inventory: Inventory, naming: Naming, archive_zone: zone.Zone) -> Scan {
  claim never uses files except [files.read]

  var skipped = List<Skipped>(), listing = List<(Text, Found?)>(), stats = Map<Text, io.Stat>()
  needed = algorithms_by_size(inventory)
  entries = top.walk(enter: _ => true, on_failure: (path, e) => skipped.push(failure(path, e)))
  for entry in take entries {
    stat = entry.stat
    match stat.kind {
      :folder => listing.push((entry.name, none))
      :file => {
        if needed.has(stat.size) { stats[entry.name] = stat }
        modified = FileDate(stat.modified.moment(), archive_zone)
        listing.push((entry.name, Found { size: stat.size, modified }))
      }
      else => skipped.push(Skipped {
        path: entry.name,
        reason: "not a regular file ({stat.kind.name})",
        is_failure: false,
      })
    }
  }

  var recovery = Recovery(listing, naming), jobs = List<Job>()
  for id: ItemId, item in recovery.items {
    stat = stats.get(item.path) else continue
    algorithms = needed.get(stat.size) else panic("only files that need a checksum have a stat")
    jobs.push(Job { item: id, path: item.path, stat, algorithms })
  }

  // The order of inodes is close to the order on the disk, which spares a hard disk some seeks.
  jobs.sort_by(job => (job.stat.device, job.stat.inode))
  readings = cores.map(jobs, job => Reading.summed(sum_file(top, job)) catch e { :failed(e) })
  for at, reading in take readings {
    match take reading {
      :summed(checksums) => recovery.set_checksums(jobs[at].item, checksums)
      :failed(e) => skipped.push(failure(jobs[at].path, e))
    }
  }

  skipped.sort_by(each_skipped => each_skipped.path[..])
  Scan { recovery, skipped }
}

// A file is only worth reading if an entry of its size has a checksum.
fn algorithms_by_size(inventory: Inventory) -> Map<Int, List<Algorithm>> {
  var needed = Map<Int, List<Algorithm>>()
  for entry in inventory.entries {
    if entry.file is some(file) and file.checksum is some(sum) {
      needed.get_or_insert(file.size, []).push_unique(sum.algorithm)
    }
  }

  needed
}

fn sum_file(top: io.Folder, job: Job) -> List<Checksum> {
  file = top.open(job.path)
  var summers = job.algorithms.map(algorithm => Summer(algorithm))
  file.read_with(piece => for edit summer in summers { summer.add(piece) })

  // The checksums have to be of the same contents as the size and the date.
  if file.stat() != job.stat { fail file.error(:changed) }
  summers.map(summer => summer.checksum())
}

fn failure(path: Str, e: io.Error) -> Skipped {
  Skipped { path, reason: "{e.reason}", is_failure: true }
}
