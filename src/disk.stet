// Reads the recovered files. It works through one read-only handle on their top folder, follows no
// link, and opens nothing but folders and regular files.
import cores
import file_details
import io
import unix { Metadata }
import zone
import ./checksum { Algorithm, Checksum, Summer }
import ./dates { FileDate }
import ./inventory { Inventory }
import ./recovery { Found, Item, ItemId, Naming, Recovery }

// Something that the survey left out, or couldn't read all of.
pub data Skipped { path: Text, reason: Text, is_failure: Bool }

// Each name below the top folder, with its path. `failures` has those that couldn't be looked up,
// and the folders that couldn't be listed.
pub data Listing { tree: List<(Text, Metadata)> = [], failures: List<Skipped> = [] }

// std's walks won't do, since they leave out a folder that goes after its name was listed.
pub fn list(top: io.Folder) -> Listing {
  claim never uses files except [files.read]

  var listing = Listing {}
  listing.add_folder(top, "")
  listing
}

// Looks each name up by itself, so that one damaged inode doesn't hide the rest of its folder.
fn Listing.add_folder(edit self, folder: io.Folder, prefix: Str) {
  for name in folder.list_names() {
    path = prefix + name
    {
      stat = look_up(folder, name)
      @tree.push((path, stat))
      if stat.kind is :folder { @add_folder(folder.subfolder(name), "{path}/") }
    } catch e {
      @failures.push(failure(path, e))
    }
  }
}

fn look_up(folder: io.Folder, name: Str) -> Metadata {
  file_details.metadata_in(folder, name) else fail folder.error(name, :missing)
}

// The files and folders, with no decisions or checksums yet.
pub fn Listing.recovery(self, naming: Naming, archive_zone: zone.Zone) -> Recovery {
  claim @shows(result.items)
  claim every item in result.items { item.decisions.is_empty() and item.checksums().is_empty() }

  var rows = List<(Text, Found?)>()
  for at, (path, stat) in @tree {
    invariant every seen in @tree[..at] {
      if seen.1.kind is :file | :folder {
        any row in rows { row.0 == seen.0 }
      }
    }

    invariant every row in rows {
      was_seen(row.0, row.1, @tree) and if row.1 is some(file) { file.checksums.is_empty() }
    }

    if stat.kind is :folder { rows.push((path, none)) }
    if stat.kind is :file {
      modified = FileDate(stat.modified.moment(), archive_zone)
      rows.push((path, Found { size: stat.size, modified }))
    }
  }

  Recovery(rows, naming)
}

// Whether each file has the size that the disk gave for its path, and no file or folder that the
// disk listed is left out.
pub spec fn Listing.shows(self, items: [Item]) -> Bool {
  (every item in items { was_seen(item.path, item.file, @tree) }) and every row in @tree {
    if row.1.kind is :file | :folder {
      any item in items { item.path == row.0 }
    }
  }
}

spec fn was_seen(path: Str, file: Found?, seen: [(Text, Metadata)]) -> Bool {
  if file is some(found) {
    any row in seen { row.0 == path and row.1.size == found.size }
  }
}

// The links, pipes and devices.
pub fn Listing.special_files(self) -> List<Skipped> {
  @tree.filter_map(((path, stat)) => {
    if stat.kind is :file | :folder { return none }
    Skipped { path, reason: "not a regular file ({stat.kind.name})", is_failure: false }
  })
}

data Job { item: ItemId, path: Text, stat: Metadata, algorithms: List<Algorithm> }
type Reading = summed(List<Checksum>) | failed(io.Error)

// Gives each file the checksums that it needs, and returns those that couldn't be read.
pub fn add_checksums(
  top: io.Folder,
  listing: Listing,
  inventory: Inventory,
  edit recovery: Recovery,
) -> List<Skipped> {
  proved require every item in recovery.items { item.checksums().is_empty() }
  claim every item in recovery.items { was_summed(item) }
  claim differ_only_in_checksums((old recovery).items, recovery.items)

  var jobs = plan_jobs(listing, recovery, inventory), failures = List<Skipped>()

  // The order of inodes is close to the order on the disk, which spares a hard disk some seeks.
  jobs.sort_by(job => (job.stat.device, job.stat.inode))
  readings = cores.map(jobs, job => Reading.summed(sum_file(top, job)) catch e { :failed(e) })
  prove every at, reading in readings {
    if reading is :summed(sums) {
      any sum_file(_, job) returned checksums { job.path == jobs[at].path and checksums == sums }
    }
  }

  for at, reading in take readings {
    invariant differ_only_in_checksums((old recovery).items, recovery.items)
    invariant every job in jobs { recovery.items.get(Int(job.item))?.path == job.path }

    match take reading {
      :summed(checksums) => recovery.set_checksums(jobs[at].item, checksums)
      :failed(e) => failures.push(failure(jobs[at].path, e))
    }
  }

  failures
}

// Whether the item's checksums were computed from the file at its path.
pub spec fn was_summed(item: Item) -> Bool {
  if item.file is some(file) and not file.checksums.is_empty() {
    any sum_file(_, job) returned checksums {
      job.path == item.path and checksums == file.checksums
    }
  }
}

pub spec fn differ_only_in_checksums(before: [Item], after: [Item]) -> Bool {
  before.size == after.size and every at, item in after {
    item.path == before[at].path
      and item.decisions == before[at].decisions
      and item.file?.size == before[at].file?.size
  }
}

// Unless it was recognized, a file is only worth reading if an entry of its size has a checksum.
fn plan_jobs(listing: Listing, recovery: Recovery, inventory: Inventory) -> List<Job> {
  claim every job in result { recovery.items.get(Int(job.item))?.path == job.path }

  needed = algorithms_by_size(inventory)
  var wanted = Map<Text, (ItemId, List<Algorithm>)>()
  for id: ItemId, item in recovery.items {
    invariant every path, (file, _) in wanted { recovery.items.get(Int(file))?.path == path }

    file = item.file else continue
    var algorithms: List<Algorithm> = needed.get(file.size) else []
    if item.recognized_checksum(inventory) is some(sum) { algorithms.push_unique(sum.algorithm) }
    if not algorithms.is_empty() { wanted[item.path] = (id, algorithms) }
  }

  listing.tree.filter_map(((path, stat)) => {
    (item, algorithms) = try wanted.get(path)
    Job { item, path, stat, algorithms }
  })
}

fn algorithms_by_size(inventory: Inventory) -> Map<Int, List<Algorithm>> {
  var needed = Map<Int, List<Algorithm>>()
  for entry in inventory.entries {
    if entry.file is some(file) and file.checksum is some(sum) {
      needed.get_or_insert(file.size, []).push_unique(sum.algorithm)
    }
  }

  needed
}

fn sum_file(top: io.Folder, job: Job) -> List<Checksum> {
  claim before io.Folder.open(_, opened) { opened == job.path }

  file = top.open(job.path)
  var summers = job.algorithms.map(algorithm => Summer(algorithm))
  file.read_with(piece => for edit summer in summers { summer.add(piece) })

  // The checksums have to be of the same contents as the size and the date.
  now = file.stat()
  if now.size != job.stat.size or now.modified != job.stat.modified { fail file.error(:changed) }
  summers.map(summer => summer.checksum())
}

fn failure(path: Str, e: io.Error) -> Skipped {
  Skipped { path, reason: "{e.reason}", is_failure: true }
}
