// Copies recovered files to their old paths. No other module writes a file.
import file_changes { SaveOptions }
import file_details
import io
import system { FileTime, FsError, OpenFile }
import unix { Metadata }
import ./inventory

const piece_bytes = 1 << 20

// What shows that a file has changed. Its inode is left out, since a FAT disk doesn't keep one.
data Version { size: Int, modified: FileTime }

pub type Restorer { top: io.Folder, surveyed: Map<Text, Version>, destination: Path }

// `tree` is what the survey found below `top`.
pub fn Restorer.new(take top: io.Folder, tree: [(Text, Metadata)], destination: Path) -> Restorer {
  var surveyed = Map<Text, Version>()
  for (path, stat) in tree {
    if stat.kind is :file {
      surveyed[path] = Version { size: stat.size, modified: stat.modified }
    }
  }

  Restorer { top, surveyed, destination }
}

// The copy is made under a hidden name, and only gets the entry's once it's whole and dated.
pub fn Restorer.restore(edit self, recovered: Str, entry: Str) {
  version = @surveyed.get(recovered) else panic("the survey listed each file that it identified")
  source = @top.open(recovered)
  folder = @make_folder_for(entry)
  name = inventory.last_name(entry)

  // The save would refuse a link too, but with a reason that says only that access is denied.
  if folder.stat(name)?.kind == :link { fail folder.error(name, :link) }

  options = SaveOptions { mode: 0o666, overwrite: :read_only }
  file_changes.with_uncommitted_file_in(folder, name, options, draft => {
    write_copy(source, version, draft.file) catch FsError(reason) {
      fail folder.error(name, reason)
    }

    draft.commit()
  })
}

fn Restorer.make_folder_for(self, entry: Str) -> io.Folder {
  var folder = io.Folder.open_or_create(@destination)
  (above, some(_)) = entry.cut_last('/') else return folder
  for name in above.split('/') {
    folder.make_folders(name)
    folder = folder.subfolder(name)
  }

  folder
}

fn write_copy(source: io.File, surveyed: Version, target: OpenFile) {
  size = source.size()
  for at in 0..size by piece_bytes {
    piece = source.read_exact(at, min(piece_bytes, size - at)) else fail source.error(:changed)
    target.write_at(at, piece)
  }

  // Looking after the last read catches a change during the copy, as well as one before it.
  now = source.stat()
  if now.size != surveyed.size or now.modified != surveyed.modified { fail source.error(:changed) }
  file_details.set_metadata(target, modified: surveyed.modified)
}
