// Reads the recovered files. It works through one read-only handle on their top folder, follows no
// link, and opens nothing but folders and regular files.
import cores
import file_details
import io
import unix { Metadata }
import zone
import ./checksum { Algorithm, Checksum, Summer }
import ./dates { FileDate }
import ./decisions { Decision, are_attached }
import ./inventory { Inventory }
import ./recovery { Found, Item, ItemId, Naming, Recovery }

// Something that the survey left out, or couldn't read all of.
pub data Skipped { path: Text, reason: Text, is_failure: Bool }

// `tree` is the disk's own listing. It's large, so it's left empty unless it was asked for.
pub data Scan { recovery: Recovery, skipped: List<Skipped>, tree: List<(Text, Metadata)> = [] }

data Job { item: ItemId, path: Text, stat: Metadata, algorithms: List<Algorithm> }
type Reading = summed(List<Checksum>) | failed(io.Error)

pub fn scan(
  top: io.Folder,
  inventory: Inventory,
  naming: Naming,
  archive_zone: zone.Zone,
  decided: [Decision],
  keeps_tree: Bool = false,
) -> Scan {
  claim never uses files except [files.read]

  // Each file has the size that the disk gave for its path.
  claim if succeeds {
    last list_tree returned seen
      and every item in result.recovery.items { was_seen(item.path, item.file, seen) }
  }

  // No file or folder that the disk listed is left out.
  claim if succeeds {
    last list_tree returned seen and every row in seen {
      if row.1.kind is :file | :folder {
        any item in result.recovery.items { item.path == row.0 }
      }
    }
  }

  // Its checksums were computed from the file at that path.
  claim if succeeds {
    every item in result.recovery.items { was_summed(item) }
  }

  claim if succeeds { are_attached(decided, result.recovery.items) }

  var skipped = List<Skipped>(), listing = List<(Text, Found?)>(), stats = Map<Text, Metadata>()
  needed = algorithms_by_size(inventory)
  mentioned = Set.of(decided.map(decision => decision.recovered))
  tree = list_tree(top, edit skipped)
  kept_tree: List<(Text, Metadata)> = if keeps_tree { tree } else { [] }
  spec walked = tree
  for at, (path, stat) in take tree {
    invariant every seen in walked[..at] {
      if seen.1.kind is :file | :folder {
        any row in listing { row.0 == seen.0 }
      }
    }

    invariant every row in listing {
      was_seen(row.0, row.1, walked) and if row.1 is some(file) { file.checksums.is_empty() }
    }

    match stat.kind {
      :folder => listing.push((path, none))
      :file => {
        if needed.has(stat.size) or mentioned.has(path) { stats[path] = stat }
        modified = FileDate(stat.modified.moment(), archive_zone)
        listing.push((path, Found { size: stat.size, modified }))
      }
      else => skipped.push(Skipped {
        path,
        reason: "not a regular file ({stat.kind.name})",
        is_failure: false,
      })
    }
  }

  var recovery = Recovery(listing, naming), jobs = List<Job>()
  decisions.attach(decided, inventory, edit recovery)
  for id: ItemId, item in recovery.items {
    invariant every job in jobs { recovery.items.get(Int(job.item))?.path == job.path }

    stat = stats.get(item.path) else continue
    var algorithms: List<Algorithm> = needed.get(stat.size) else []
    if item.recognized_checksum(inventory) is some(sum) { algorithms.push_unique(sum.algorithm) }
    if not algorithms.is_empty() {
      jobs.push(Job { item: id, path: item.path, stat, algorithms })
    }
  }

  // The order of inodes is close to the order on the disk, which spares a hard disk some seeks.
  jobs.sort_by(job => (job.stat.device, job.stat.inode))
  readings = cores.map(jobs, job => Reading.summed(sum_file(top, job)) catch e { :failed(e) })
  prove every at, reading in readings {
    if reading is :summed(sums) {
      any sum_file(_, job) returned checksums { job.path == jobs[at].path and checksums == sums }
    }
  }

  for at, reading in take readings {
    invariant every item in recovery.items { was_seen(item.path, item.file, walked) }
    invariant every item in recovery.items { was_summed(item) }
    invariant are_attached(decided, recovery.items)
    invariant every job in jobs { recovery.items.get(Int(job.item))?.path == job.path }

    match take reading {
      :summed(checksums) => recovery.set_checksums(jobs[at].item, checksums)
      :failed(e) => skipped.push(failure(jobs[at].path, e))
    }
  }

  decisions.check_checksums(recovery, inventory)
  skipped.sort_by(each_skipped => each_skipped.path[..])
  Scan { recovery, skipped, tree: kept_tree }
}

spec fn was_seen(path: Str, file: Found?, seen: [(Text, Metadata)]) -> Bool {
  if file is some(found) {
    any row in seen { row.0 == path and row.1.size == found.size }
  }
}

spec fn was_summed(item: Item) -> Bool {
  if item.file is some(file) and not file.checksums.is_empty() {
    any sum_file(_, job) returned checksums {
      job.path == item.path and checksums == file.checksums
    }
  }
}

// std's walks won't do, since they leave out a folder that goes after its name was listed.
fn list_tree(top: io.Folder, edit skipped: List<Skipped>) -> List<(Text, Metadata)> {
  var found = List<(Text, Metadata)>()
  list_folder(top, "", edit found, edit skipped)
  found
}

// Looks each name up by itself, so that one damaged inode doesn't hide the rest of its folder.
fn list_folder(
  folder: io.Folder,
  prefix: Str,
  edit found: List<(Text, Metadata)>,
  edit skipped: List<Skipped>,
) {
  for name in folder.list_names() {
    path = prefix + name
    {
      stat = look_up(folder, name)
      found.push((path, stat))
      if stat.kind is :folder {
        list_folder(folder.subfolder(name), "{path}/", edit found, edit skipped)
      }
    } catch e {
      skipped.push(failure(path, e))
    }
  }
}

fn look_up(folder: io.Folder, name: Str) -> Metadata {
  file_details.metadata_in(folder, name) else fail folder.error(name, :missing)
}

// Unless it was recognized, a file is only worth reading if an entry of its size has a checksum.
fn algorithms_by_size(inventory: Inventory) -> Map<Int, List<Algorithm>> {
  var needed = Map<Int, List<Algorithm>>()
  for entry in inventory.entries {
    if entry.file is some(file) and file.checksum is some(sum) {
      needed.get_or_insert(file.size, []).push_unique(sum.algorithm)
    }
  }

  needed
}

fn sum_file(top: io.Folder, job: Job) -> List<Checksum> {
  claim before io.Folder.open(_, opened) { opened == job.path }

  file = top.open(job.path)
  var summers = job.algorithms.map(algorithm => Summer(algorithm))
  file.read_with(piece => for edit summer in summers { summer.add(piece) })

  // The checksums have to be of the same contents as the size and the date.
  now = file.stat()
  if now.size != job.stat.size or now.modified != job.stat.modified { fail file.error(:changed) }
  summers.map(summer => summer.checksum())
}

fn failure(path: Str, e: io.Error) -> Skipped {
  Skipped { path, reason: "{e.reason}", is_failure: true }
}
