// Prefers an entry that has a file's checksum to one that has none.
//
// That also narrows the folders around the file. A neighbor with an odd date has no say in that,
// and is stranded if it's left with no candidate.
part of deduction

// An entry with no checksum may be a copy of one that has a file's checksum, so it stays a
// candidate for as long as the structure could still choose it. This then drops it, unless there
// are more such files than entries with their checksum, or that would strand a neighbor. Returns
// whether it dropped any.
fn Deduction.prefer_checksums(edit self) -> Bool {
  var demand = Map<PoolId, Int>(), proposals = List<(ItemId, Choices, Choices)>()
  for id in @open_items() {
    invariant every proposal in proposals { @may_offer(proposal.0, proposal.2) }

    fits = @fits(id, @lists[id].choices)
    confirmed = fits.filter(((_, support)) => support.checksum)
    for (pool, _) in confirmed { demand.increment(pool) }
    kept = fits.filter(((_, support)) => {
      support.checksum or not confirmed.any(((_, better)) => better.outweighs(support))
    })

    if kept.size < fits.size {
      proposals.push(
        (id, @pools.union(confirmed.map(fit => fit.0)), @pools.union(kept.map(fit => fit.0)))
      )
    }
  }

  var wanted_by = Map<EntryId, Int>()
  for pool, files in demand {
    for entry in @pools.members(pool) { wanted_by.get_or_insert(entry, 0) += files }
  }

  proposals.retain(((_, confirmed, _)) => {
    @pools.entries(confirmed)
      .all(entry => wanted_by.get(entry) is some(files) and files <= confirmed.size)
  })

  proposals.retain(((id, _, _)) => {
    not @distrust.stranders.has(id) and not @distrust.unsettled.has(id)
  })

  stranders = @find_stranders(proposals.map(((id, _, kept)) => (id, kept)))
  proposals.retain(((id, _, _)) => not stranders.has(id))

  for (id, _, kept) in proposals {
    @narrow(id, copy kept, :checksum_preferred)
    @lists[id].has_preferred_checksum = true
  }

  not proposals.is_empty()
}

// Preferring the checksum of `file` narrows `folder` from `before` to `after`. `child` is the file,
// or the folder in between.
data Move { file: ItemId, child: ItemId, folder: ItemId, before: Choices, after: Choices }

// A file with an odd date. `child` is as in a Move.
data Neighbor { file: ItemId, child: ItemId }

// For each folder, its neighbors, by the inventory's folders that they need it to be one of.
type Needs = Map<ItemId, Map<Choices, List<Neighbor>>>

// What one round of preferences did, and what was needed at the time.
data Stakes { moves: List<Move>, needs: Needs }

// Takes files, with the candidates that they'd keep. Returns those that would at once strand a
// neighbor which fits beside another candidate, and notes what's at stake with the rest.
fn Deduction.find_stranders(edit self, preferences: [(ItemId, Choices)]) -> Set<ItemId> {
  if not @recovery.items.any(item => item.has_odd_date()) { return Set() }
  var moves = preferences.flat_map(((file, kept)) => @moves(file, kept))
  if moves.is_empty() { return Set() }

  needs = @needs(Set.of(moves.map(move => move.folder)))
  stranders = Set.of(moves.filter_map(move => {
    strands = move.has_neighbor(needs, places => {
      not @pools.overlap(places, move.after) and @pools.overlap(places, move.before)
    })

    if strands { move.file } else { none }
  }))

  moves.retain(move => not stranders.has(move.file))
  @stakes.push(Stakes { moves, needs })
  stranders
}

// A neighbor can also be stranded by what follows from a preference, or from several together.
fn Deduction.withdraw_preferences(edit self) {
  for stakes in replace(edit @stakes, []) {
    var unmet = copy stakes.needs
    for _, edit by_places in unmet {
      for _, edit neighbors in by_places {
        neighbors.retain(neighbor => @lists[neighbor.file].choices.size == 0)
      }

      by_places.retain((_, neighbors) => not neighbors.is_empty())
    }

    for move in stakes.moves {
      has_stranded = move.has_neighbor(unmet, places => {
        @pools.entries(places).any(
          place => @pools.includes(move.before, place) and not @pools.includes(move.after, place)
        )
      })

      if has_stranded { @distrust.stranders.add(move.file) }
    }
  }
}

// Whether something else in the folder needs places that pass `test`.
fn Move.has_neighbor(self, needs: Needs, test: fn(Choices) -> Bool) -> Bool {
  by_places = needs.get(@folder) else return false
  by_places.any(
    (places, neighbors) => neighbors.any(other => other.child != @child) and test(places)
  )
}

// The item's folder, if the item can still narrow it or be narrowed by it.
fn Deduction.unsettled_folder(self, id: ItemId) -> ItemId? {
  folder = try @recovery.items[id].parent
  is_unsettled = @lists[folder].choices.size > 1 or @lists[folder].is_given_up
  if is_unsettled and not @distrust.detached.has(id) { folder } else { none }
}

fn Deduction.moves(edit self, file: ItemId, kept: Choices) -> List<Move> {
  var moves = List<Move>(), child = file, before = @lists[file].choices, after = kept
  while @unsettled_folder(child) is some(folder) {
    before = @pools.parents(before)
    after = @pools.parents(after)
    if after.size == 0 { break }  // The child would be the archive's top, which narrows no folder.
    moves.push(Move { file, child, folder, before, after })
    child = folder
  }

  moves
}

// Returns the needs in the `moved` folders. Any other that was given up narrows nothing in it.
fn Deduction.needs(edit self, moved: Set<ItemId>) -> Needs {
  // Many files need the same places, so equal sets are made one, and are tested once.
  var needs: Needs = Map(), same = Map<Choices, Choices>(), seen = Map<List<EntryId>, Choices>()
  for file in @open_items() {
    if not @recovery.items[file].has_odd_date() { continue }
    var child = file, places = @lists[file].choices
    while @unsettled_folder(child) is some(folder) {
      if @lists[folder].is_given_up and not moved.has(folder) { break }
      above = @pools.parents(places)
      places = same.get_or_insert_by(above, () => seen.get_or_insert(@pools.entries(above), above))
      if moved.has(folder) {
        needs.get_or_insert(folder, Map()).get_or_insert(places, []).push(Neighbor { file, child })
      }

      child = folder
    }
  }

  needs
}
