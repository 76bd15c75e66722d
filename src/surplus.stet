// Matching by elimination supposes that there's an entry for every file. Where there are more files
// than entries, some are copies or newcomers, and there's no telling which.
part of deduction

// Doubtful files that are linked by the candidates they share, and all of those candidates.
pub data Tangle { files: List<ItemId> = [], entries: List<EntryId> = [] }

pub fn Deduction.tangles(self) -> List<Tangle> {
  files = @open_items().filter(id => @recovery.items[id].file is not none)
  var linked = graph.UnionFind(), seen = Set<PoolId>(), entries = Set<EntryId>()
  for id in files {
    for pool in @lists[id].choices.parts {
      members = @pools.members(pool)
      _ = linked.union(Int(@first_candidate(id)), Int(members[0]))
      if seen.has(pool) { continue }
      seen.add(pool)
      entries.extend(members)
      for entry in members { _ = linked.union(Int(members[0]), Int(entry)) }
    }
  }

  var tangles = Map<Size, Tangle>()
  for entry in entries.keys().sorted() {
    tangles.get_or_insert(linked.find(Int(entry)), Tangle {}).entries.push(entry)
  }

  for id in files {
    tangles.get_or_insert(linked.find(Int(@first_candidate(id))), Tangle {}).files.push(id)
  }

  tangles.values()
}

fn Deduction.first_candidate(self, id: ItemId) -> EntryId {
  @pools.members(@lists[id].choices.parts[0])[0]
}

fn Deduction.distrust_surplus(edit self) {
  var surplus = @tangles()
    .filter(tangle => tangle.files.size > tangle.entries.size)
    .flat_map(tangle => tangle.files)
  var suspects = List<ItemId>()
  for id: ItemId, item in @recovery.items {
    list = @lists[id]
    if list.own.size == 0 or list.choices.size > 1 or @matches.by_item.has(id) { continue }
    if list.choices.size == 0 and item.file is not none { surplus.push(id) }
    if item.parent is not none { suspects.push(id) }
  }

  @dispute_matches(surplus)
  @distrust.muted.extend(suspects)
}

// Reopens each match that doesn't outweigh a surplus file's fit to the same entry.
fn Deduction.dispute_matches(edit self, surplus: [ItemId]) {
  var challenges = Set<(PoolId, Support)>()
  for id in surplus {
    reach = @within_folder(id, @lists[id].own)
    fits = @fits(id, reach)

    // A file that's known by its checksum is a copy of that entry, and no rival for any other.
    is_copy = fits.any(((_, support)) => support.checksum)
    challenges.extend(fits.filter(((_, support)) => support.checksum == is_copy))
  }

  for (pool, challenge) in challenges {
    for entry in @pools.members(pool) {
      holder = @matches.by_entry.get(entry) else continue
      if not @support(holder, entry).outweighs(challenge) { @distrust.disputed.add(entry) }
    }
  }
}
