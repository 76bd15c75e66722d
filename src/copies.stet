// A file that has an entry's checksum under another name or date may be a later copy. It waits for
// as long as another file may be the original, unless it fits better.
part of deduction

// The files whose checksum outweighed a changed name or date.
fn Deduction.altered_files(self) -> List<ItemId> {
  @open_files().filter(id => @lists[id].is_altered)
}

// Returns whether any file has begun or ceased to wait.
fn Deduction.review_copies(edit self, altered: [ItemId]) -> Bool {
  before = replace(edit @originals, @find_originals(altered, has_heard_folders: true))

  // What such a file has already said about its folder has to be taken back.
  newcomers = @originals.keys().filter(id => not before.has(id))
  @distrust.muted.extend(newcomers)
  not newcomers.is_empty() or @originals.size < before.size
}

// Files that fit one pool in the same way, under each folder that they count as being in.
type Rivals = Map<ItemId?, List<ItemId>>

// Maps each of `altered` that has to wait to a file that may be its original. Until the folders
// have been heard, that file may turn out to have neighbors, and the altered one none.
fn Deduction.find_originals(
  self,
  altered: [ItemId],
  has_heard_folders: Bool,
) -> Map<ItemId, ItemId> {
  open = altered.filter(id => not @matches.by_item.has(id))
  if open.is_empty() { return Map() }

  rivals = @checksum_rivals(open, has_heard_folders)
  var challenges = Map<EntryId, List<Challenge>>()
  for challenge, _ in rivals {
    for entry in @pools.members(challenge.pool) {
      challenges.get_or_insert(entry, []).push(challenge)
    }
  }

  Map.of_pairs(open.filter_map(id => {
    is_backed = has_heard_folders and @footing(id) is :backed
    for pool in @lists[id].choices.parts {
      fit = @pool_fit(id, pool)
      is_altered =
        fit.name is :differs or (fit.date is :differs and not @recovery.items[id].has_odd_date())
      if not is_altered { continue }
      for entry in @pools.members(pool) {
        for challenge in challenges[entry] {
          original = @unbeaten(id, fit.support(folder: is_backed), challenge, rivals[challenge])
          if original is some(other) { return (id, other) }
        }
      }
    }

    none
  }))
}

// Groups the open files that share a checksum with one of `altered`, which are among them.
fn Deduction.checksum_rivals(
  self,
  altered: [ItemId],
  has_heard_folders: Bool,
) -> Map<Challenge, Rivals> {
  sums = Set.of(altered.flat_map(id => @recovery.items[id].checksums().list()))
  var rivals = Map<Challenge, Rivals>()
  for id in @open_items() {
    item = @recovery.items[id]
    if not item.checksums().any(sum => sums.has(sum)) { continue }

    is_backed = if has_heard_folders { @footing(id) is :backed } else { item.parent is not none }
    for pool in @lists[id].choices.parts {
      support = @pool_fit(id, pool).support(folder: is_backed)
      if not support.checksum { continue }
      challenge = Challenge { pool, support, has_odd_date: item.has_odd_date() }
      edit by_folder = rivals.get_or_insert(challenge, Map())
      for folder in @folders_around(id, is_backed) { by_folder.get_or_insert(folder, []).push(id) }
    }
  }

  rivals
}

// The file's own folder. If it has no neighbors, it also counts as being in those further up that
// it speaks for, since it may be the only neighbor of a copy there.
fn Deduction.folders_around(self, id: ItemId, is_backed: Bool) -> List<ItemId?> {
  var folders: List<ItemId?> = [@recovery.items[id].parent], child = id
  if is_backed { return folders }
  while @recovery.items[child].parent is some(folder) {
    if @distrust.detached.has(child) or @lists[folder].choices.size == 0 { break }
    folders.push_unique(folder)
    child = folder
  }

  folders
}

// Returns one of `rivals` that the file doesn't fit better than.
fn Deduction.unbeaten(
  self,
  id: ItemId,
  held: Support,
  challenge: Challenge,
  rivals: Rivals,
) -> ItemId? {
  own_folder = @recovery.items[id].parent
  if not challenge.loses_to(held, is_beside: true)
      and rivals.get(own_folder)?.first_where(rival => rival != id) is some(rival) {
    return rival
  }

  if challenge.loses_to(held, is_beside: false) { return none }
  for folder, files in rivals {
    if folder != own_folder and files.first_where(rival => rival != id) is some(rival) {
      return rival
    }
  }

  none
}
