// What's in a recovered folder came from one folder of the inventory.
part of deduction

// Children narrow their folders, from the bottom up, and then folders narrow their children. That
// carries what's known about any item to its siblings, cousins and so on.
fn Deduction.narrow_by_structure(edit self) {
  for id: ItemId, item in reverse @recovery.items {
    if item.file is none { @narrow_folder(id) }
  }

  for id: ItemId, item in @recovery.items {
    if item.parent is some(folder) { @narrow_child(id, folder) }
  }
}

// A child that has candidates, and the inventory's folders that hold them.
data Witness { child: ItemId, folders: Choices }

// A file that fits no entry may just be newer than the inventory, so it says nothing.
fn Deduction.is_witness(self, child: ItemId) -> Bool { @lists[child].choices.size > 0 }

fn Deduction.witnesses(edit self, folder: ItemId) -> List<Witness> {
  var witnesses = List<Witness>()
  for child in @recovery.children[folder] {
    if @is_witness(child) {
      witnesses.push(Witness { child, folders: @pools.parents(@lists[child].choices) })
    }
  }

  // Hearing the most telling first keeps the evidence short.
  witnesses.sort_by_int(witness => witness.folders.size)
  witnesses
}

fn Deduction.narrow_folder(edit self, folder: ItemId) {
  witnesses = @witnesses(folder)
  if witnesses.is_empty() and not @recovery.items[folder].has_kept_name {
    @narrow(folder, Choices(), :nothing_inside_fits)
  }

  for witness in witnesses {
    common = @pools.common(@lists[folder].choices, witness.folders)
    @narrow(folder, common, :holds(witness.child))
  }
}

fn Deduction.narrow_child(edit self, child: ItemId, folder: ItemId) {
  if @lists[folder].choices.size == 0 { return }
  inside = @pools.within(@lists[child].choices, @lists[folder].choices)
  @narrow(child, inside, :inside(folder))
}
