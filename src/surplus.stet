// Matching by elimination supposes that there's an entry for every file. Where there are more files
// than entries, some are copies or newcomers, and there's no telling which.
part of deduction

pub fn Deduction.tangles(self) -> List<Tangle> { tangles.group(@open_files(), @lists, @pools) }

fn Deduction.open_files(self) -> List<ItemId> {
  @open_items().filter(id => @recovery.items[id].file is not none)
}

// Returns those of `files` that share too few candidates to have one each.
fn Deduction.crowded(self, files: [ItemId]) -> List<ItemId> {
  tangles.group(files, @lists, @pools)
    .filter(tangle => tangle.files.size > tangle.entries.size)
    .flat_map(tangle => tangle.files)
}

// The files that could be left over, and those that have lost all of their candidates.
fn Deduction.surplus_files(self) -> List<ItemId> {
  // A file that may be newer mustn't crowd the others, or link them to entries of other dates.
  files = @open_files()
  others = files.filter(id => not @may_be_newer(id))
  var surplus = @crowded(others)
  if others.size < files.size {
    surplus.append(@crowded(files).filter(id => @may_be_newer(id)))
  }

  for id: ItemId, item in @recovery.items {
    list = @lists[id]
    if item.file is not none and list.own.size > 0 and list.choices.size == 0 { surplus.push(id) }
  }

  surplus
}

fn Deduction.distrust_surplus(edit self) {
  var suspects = List<ItemId>()
  for id: ItemId, item in @recovery.items {
    list = @lists[id]
    if list.own.size == 0 or list.choices.size > 1 or @matches.by_item.has(id) { continue }

    // An overruled file is in the inventory either way, so what it says of its folder stands.
    is_withheld = list.choices.size == 1 and @distrust.overruled.has(id)
    if item.parent is not none and not is_withheld { suspects.push(id) }
  }

  @dispute_matches(@surplus_files())
  @distrust.muted.extend(suspects)
}

data Challenge { pool: PoolId, support: Support, has_odd_date: Bool }

// An odd date is no challenge to one that fits, and neighbors don't choose between two files in
// one folder.
fn Challenge.loses_to(self, held: Support, is_beside: Bool) -> Bool {
  support = if is_beside { Support { ..@support, folder: held.folder } } else { @support }
  held.outweighs(support) or (held.date and @has_odd_date)
}

// The entry's match, unless it was recognized, and so is beyond dispute.
fn Deduction.deduced_holder(self, entry: EntryId) -> ItemId? {
  holder = try @matches.by_entry.get(entry)
  if @recovery.items[holder].was_recognized() { none } else { holder }
}

// Reopens each match that doesn't outweigh a surplus file's fit to the same entry.
fn Deduction.dispute_matches(edit self, surplus: [ItemId]) {
  var challenges = Map<Challenge, Set<ItemId?>>()  // with the folders that each comes from
  for id in surplus {
    reach = @within_folder(id, @lists[id].own)
    fits = @fits(id, reach)

    // A file that's known by its checksum is a copy of that entry, and no rival for any other.
    is_copy = fits.any(((_, support)) => support.checksum)
    item = @recovery.items[id]
    for (pool, support) in fits {
      if support.checksum != is_copy { continue }
      challenge = Challenge { pool, support, has_odd_date: item.has_odd_date() }
      challenges.get_or_insert(challenge, Set()).add(item.parent)
    }
  }

  for challenge, folders in challenges {
    for entry in @pools.members(challenge.pool) {
      holder = @deduced_holder(entry) else continue
      held = @support(holder, entry)
      is_from_beside = folders.has(@recovery.items[holder].parent)
      is_from_elsewhere = folders.size > 1 or not is_from_beside
      stands = (not is_from_beside or challenge.loses_to(held, is_beside: true))
        and (not is_from_elsewhere or challenge.loses_to(held, is_beside: false))
      if not stands { @distrust.disputed.add(entry) }
    }
  }
}

// Reopens each match of a file with an odd date, if a doubtful file has that entry's date.
fn Deduction.dispute_odd_matches(edit self) {
  if not @recovery.items.any(item => item.has_odd_date()) { return }
  var wanted = Set<PoolId>()
  for id in @open_files() {
    if @recovery.items[id].has_odd_date() { continue }
    reach = @within_folder(id, @lists[id].own)
    for (pool, support) in @fits(id, reach) {
      if support.date { wanted.add(pool) }
    }
  }

  for pool in wanted {
    for entry in @pools.members(pool) {
      holder = @deduced_holder(entry) else continue
      if @recovery.items[holder].has_odd_date() { @distrust.disputed.add(entry) }
    }
  }
}
