// What's in a recovered folder came from one folder of the inventory.
part of deduction

// Children narrow their folders, from the bottom up, and then folders narrow their children. That
// carries what's known about any item to its siblings, cousins and so on.
fn Deduction.narrow_by_structure(edit self) {
  var sieve = Sieve()
  loop {
    for id: ItemId, item in reverse @recovery.items {
      // A folder whose kept name isn't in the inventory says nothing about its contents, and a
      // recognized one keeps its entry whatever they say.
      if item.file is none and @lists[id].own.size > 0 and not item.was_recognized() {
        if @reopen(id) { @strike_taken_from(id, edit sieve) }
        @narrow_folder(id)
      }
    }

    var has_new_witness = false
    for id: ItemId, item in @recovery.items {
      folder = item.parent else continue
      was_witness = @is_witness(id)
      @narrow_child(id, folder)
      if not was_witness and @is_witness(id) { has_new_witness = true }
    }

    if not has_new_witness { return }
  }
}

// An item that had no say can become a witness after its folder was given up for lack of one.
// Returns whether that has happened.
fn Deduction.reopen(edit self, folder: ItemId) -> Bool {
  if not @lists[folder].is_given_up { return false }
  if not @recovery.children[folder].any(child => @is_witness(child)) { return false }
  edit list = @lists[folder]
  list.choices = list.own
  list.is_given_up = false

  // Only a numbered folder is given up with anything in it, so its name was no step.
  list.evidence = Evidence()
  if list.is_limited { list.note(:limited) }
  true
}

// A child that has candidates, and the inventory's folders that hold them.
data Witness { child: ItemId, folders: Choices }

// A file that fits no entry, or that fits one but for its date, may just be newer than the
// inventory. So it says nothing, and nor does one that may be a later copy or have been emptied.
fn Deduction.is_witness(self, child: ItemId) -> Bool {
  if @may_be_wrapped_top(child) { return false }
  if @recovery.items[child].was_recognized() { return not @distrust.detached.has(child) }
  @lists[child].choices.size > 0
    and not @distrust.detached.has(child)
    and (not @distrust.muted.has(child) or @matches.by_item.has(child))
    and not @may_be_newer(child)
    and not @may_be_emptied(child)
    and not @originals.has(child)
}

// Whether the item may be the archive's top, inside a numbered folder that wasn't in the archive.
fn Deduction.may_be_wrapped_top(self, id: ItemId) -> Bool {
  item = @recovery.items[id]
  item.file is none
    and item.parent is some(outer)
    and not @recovery.items[outer].has_kept_name
    and @pools.includes(@lists[id].choices, EntryId(0))
}

fn Deduction.witnesses(edit self, folder: ItemId) -> List<Witness> {
  var witnesses = List<Witness>()
  for child in @recovery.children[folder] {
    if @is_witness(child) {
      witnesses.push(Witness { child, folders: @pools.parents(@lists[child].choices) })
    }
  }

  // Hearing the most telling first keeps the evidence short.
  witnesses.sort_by_int(witness => witness.folders.size)
  witnesses
}

fn Deduction.narrow_folder(edit self, folder: ItemId) {
  var witnesses = @witnesses(folder)
  if not @do_agree(folder, witnesses) {
    @distrust.detached.extend(@odd_ones_out(folder, witnesses))
    witnesses = @witnesses(folder)
  }

  @witness_counts[folder] = witnesses.size

  // The folder that a container is named after may have come back under a number.
  item = @recovery.items[folder]
  if witnesses.is_empty() and (item.is_container or not item.has_kept_name) {
    has_conflict = @recovery.children[folder].any(child => @distrust.detached.has(child))
    if @lists[folder].choices.size > 0 { @lists[folder].is_given_up = not has_conflict }
    @narrow(folder, Choices(), if has_conflict { :contents_conflict } else { :nothing_inside_fits })
  }

  for witness in witnesses {
    common = @pools.common(@lists[folder].choices, witness.folders)
    @narrow(folder, common, :holds(witness.child))
  }
}

// Returns those of `choices` that the item's folder allows.
fn Deduction.within_folder(edit self, id: ItemId, choices: Choices) -> Choices {
  folder = @recovery.items[id].parent else return choices
  if @lists[folder].choices.size == 0 or @distrust.detached.has(id) { return choices }
  @pools.within(choices, @lists[folder].choices)
}

// Whatever doesn't fit in a recognized folder is judged by itself.
fn Deduction.narrow_child(edit self, child: ItemId, folder: ItemId) {
  inside = @within_folder(child, @lists[child].choices)
  may_stand_apart = @recovery.items[folder].was_recognized() and @lists[child].choices.size > 0
  if inside.size == 0 and (may_stand_apart or @is_known_unheard(child)) {
    @distrust.detached.add(child)
  } else {
    @narrow(child, inside, :inside(folder))
  }
}

// Whether the child is known to be in the inventory, though it had no say in its folder. A muted
// child may be matched before its folder is, the archive's top is known by its contents, and a copy
// or a file with an odd date may be known by its checksum.
fn Deduction.is_known_unheard(self, child: ItemId) -> Bool {
  @matches.by_item.has(child)
    or @may_be_wrapped_top(child)
    or @originals.has(child)
    or (@may_be_newer(child) and @fits(child, @lists[child].choices).any(fit => fit.1.checksum))
}

fn Deduction.do_agree(edit self, folder: ItemId, witnesses: [Witness]) -> Bool {
  var common = @lists[folder].choices
  for witness in witnesses { common = @pools.common(common, witness.folders) }
  witnesses.is_empty() or common.size > 0
}

// Returns the witnesses to leave out, so that the rest agree. A candidate stays plausible unless it
// would need twice as many exceptions as the best one, and a witness has to fit all of those. So a
// close vote decides nothing.
fn Deduction.odd_ones_out(edit self, folder: ItemId, witnesses: [Witness]) -> List<ItemId> {
  var factions = Map<Choices, List<ItemId>>(), votes = Map<EntryId, Int>()
  for witness in witnesses {
    factions.get_or_insert(@pools.common(@lists[folder].choices, witness.folders), [])
      .push(witness.child)
  }

  for favored, members in factions {
    for candidate in @pools.entries(favored) { votes.get_or_insert(candidate, 0) += members.size }
  }

  exceptions = witnesses.size - (votes.values().max() else 0)
  if 2 * exceptions >= witnesses.size { return witnesses.map(witness => witness.child) }

  votes.retain((_, count) => witnesses.size - count < 2 * exceptions)
  factions.retain(
    (favored, _) => @pools.entries(favored).count(candidate => votes.has(candidate)) < votes.size
  )
  factions.values().flatten()
}

fn Deduction.witness_count(self, folder: ItemId) -> Int {
  @witness_counts.get(folder) else panic("a folder with candidates has been narrowed")
}

// Of folders that have the same last candidate, one wins if it has over twice any other's
// witnesses.
fn Deduction.fullest_folder(self, rivals: [ItemId]) -> ItemId? {
  best = try rivals.max_by(folder => @witness_count(folder))
  is_clear = rivals.all(rival => rival == best or @witness_count(best) > 2 * @witness_count(rival))
  if is_clear { best } else { none }
}

// If two folders are left with the same candidate, the contents of one of them are misleading.
fn Deduction.detach_from_rival_folders(edit self) {
  for _, rivals in @claims() {
    for rival in rivals {
      @distrust.detached.extend(@recovery.children[rival].filter(child => @is_witness(child)))
    }
  }
}

// Whether the folders around an item speak for its candidates, against them, or not at all.
type Footing = backed | contradicted | loose

fn Deduction.footing(self, id: ItemId) -> Footing {
  var child = id
  while @recovery.items[child].parent is some(folder) {
    if @distrust.detached.has(child) { return :contradicted }
    if @lists[folder].choices.size == 0 { break }
    if @recovery.items[folder].was_recognized() { return :backed }

    // A folder that's known only through this child can't vouch for it.
    other_witnesses = @witness_count(folder) - if @is_witness(child) { 1 } else { 0 }
    if other_witnesses > 0 or @recovery.items[folder].has_kept_name { return :backed }
    child = folder
  }

  :loose
}
