// Copies recovered files to their old paths. No other module writes a file.
import file_changes { SaveOptions }
import file_details
import io
import system { FileTime, FsError, OpenFile }
import unix { Metadata }
import ./inventory

const piece_bytes = 1 << 20

// What shows that a file has changed. Its inode is left out, since a FAT disk doesn't keep one.
data Version { size: Int, modified: FileTime }

data Identity { device: Int, inode: Int }

// The files that the run was given to read.
pub data Inputs { inventory: Path, decisions: Path? }

// Why a copy that the disk would allow isn't made.
pub type Refusal = among_recovered | is_inventory | is_decisions | same_name_as(entry: Text)

// An unconfirmed copy is whole and has its name, but a power cut may put the path back as it was.
pub type Restored = confirmed | unconfirmed(io.Error)

pub type Restorer {
  top: io.Folder,
  top_path: Path,
  destination: Path,
  inputs: Inputs,
  surveyed: Map<Text, Version> = Map(),
  recovered_folders: Set<Identity> = Set(),
  copies: Map<Identity, Text> = Map(),  // the entry that each copy was made for
}

// `tree` is what the survey found below `top`.
pub fn Restorer.new(
  take top: io.Folder,
  take top_path: Path,
  tree: [(Text, Metadata)],
  take destination: Path,
  take inputs: Inputs,
) -> Restorer {
  var restorer = Restorer { top, top_path, destination, inputs }
  restorer.recovered_folders.add(identity_of(restorer.top.handle))
  for (path, stat) in tree {
    match stat.kind {
      :file => restorer.surveyed[path] = Version { size: stat.size, modified: stat.modified }
      :folder => restorer.recovered_folders.add(Identity { device: stat.device, inode: stat.inode })
      else => {}
    }
  }

  restorer
}

// The copy is made under a hidden name, and only gets the entry's once it's whole and dated.
pub fn Restorer.restore(edit self, recovered: Str, entry: Str) -> Restored {
  claim before file_changes.PendingFile.commit {
    any write_copy(copied, _, _) returned _ { copied.name == (old self).top.name_of(recovered) }
  }

  claim never uses files except [
    files.read,
    io.Folder.open_or_create,
    io.Folder.make_folders,
    file_changes.with_uncommitted_file_in,
    write_copy,
    file_changes.PendingFile.commit,
  ]

  version = @surveyed.get(recovered) else panic("the survey listed each file that it identified")
  source = @top.open(recovered)
  folder = @make_folder_for(entry)
  name = inventory.last_name(entry)
  if folder.stat(name) is some(existing) {
    // The save would refuse a link too, but with a reason that says only that access is denied.
    if existing.kind is :link { fail folder.error(name, :link) }
    @inputs.protect(existing)
    if @restored_as(existing) is some(other) { fail Refusal.same_name_as(other) }
  }

  options = SaveOptions { mode: 0o666, overwrite: :read_only }
  var finished: Identity? = none
  file_changes.with_uncommitted_file_in(folder, name, options, draft => {
    write_copy(source, version, draft.file) catch FsError(reason) {
      fail folder.error(name, reason)
    }

    identity = identity_of(draft.file)
    finished = identity
    @copies[identity] = entry
    draft.commit()
  }) catch e {
    // The disk may have failed after the rename, and then the copy has been made.
    if finished is some(identity) and folder.stat(name)?.inode == identity.inode {
      return :unconfirmed(e)
    }

    fail e
  }

  :confirmed
}

// They're looked up each time, since an editor may have saved a new file there during the run.
fn Inputs.protect(self, doomed: io.Stat) {
  if leads_to(@inventory, doomed) { fail Refusal.is_inventory }
  if @decisions is some(path) and leads_to(path, doomed) { fail Refusal.is_decisions }
}

fn leads_to(path: Path, file: io.Stat) -> Bool {
  io.stat(path) is some(found) and found.is_same_file(file)
}

// The entry that this file is our copy of. On a disk that ignores case, two entries can have one
// path, and replacing the copy would put another recording under the first one's name.
fn Restorer.restored_as(self, file: io.Stat) -> Text? {
  entry = try @copies.get(Identity { device: file.device, inode: file.inode })

  // If that copy was dropped or replaced, its inode may have gone to another file.
  now = try io.Folder.open_to_read(@destination).stat(entry)
  if now.is_same_file(file) { entry } else { none }
}

// Either of the destination and the recovery may be inside the other, so each folder on the way is
// checked before anything is made in it.
fn Restorer.make_folder_for(self, entry: Str) -> io.Folder {
  if io.is_within(@destination, @top_path) { fail Refusal.among_recovered }
  var folder = @unless_recovered(io.Folder.open_or_create(@destination))
  (above, some(_)) = entry.cut_last('/') else return folder
  for name in above.split('/') {
    folder.make_folders(name)
    folder = @unless_recovered(folder.subfolder(name))
  }

  folder
}

fn Restorer.unless_recovered(self, take folder: io.Folder) -> io.Folder {
  if @recovered_folders.has(identity_of(folder.handle)) { fail Refusal.among_recovered }
  folder
}

fn identity_of(file: OpenFile) -> Identity {
  stat = file_details.metadata_of(file)
  Identity { device: stat.device, inode: stat.inode }
}

fn write_copy(source: io.File, surveyed: Version, target: OpenFile) {
  // Every byte of the source is written to its own place, and nothing else is.
  claim every contents: List<u8> {
    if succeeds and io.holds(source.name, contents) { has_written(contents, contents.size) }
  }

  size = source.size()
  var at = 0
  while at < size {
    invariant every contents: List<u8> {
      if io.holds(source.name, contents) {
        at <= size == contents.size and has_written(contents, at)
      }
    }

    piece = source.read_exact(at, min(piece_bytes, size - at)) else fail source.error(:changed)
    target.write_at(at, piece)
    at += piece.size
  }

  // Looking after the last read catches a change during the copy, as well as one before it.
  now = source.stat()
  if now.size != surveyed.size or now.modified != surveyed.modified { fail source.error(:changed) }
  file_details.set_metadata(target, modified: surveyed.modified)
}

// Whether each write so far agrees with `contents`, and they cover its first `size` bytes.
spec fn has_written(contents: [u8], size: Int) -> Bool {
  (every OpenFile.write_at(_, at, piece) returned _ {
    contents.slice(at, at + piece.size) == piece
  })
    and every offset in 0..size {
      any OpenFile.write_at(_, at, piece) returned _ { at <= offset < at + piece.size }
    }
}
