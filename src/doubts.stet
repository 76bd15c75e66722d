// Why an item's last candidate isn't a firm match.
part of deduction

// What would keep the item from its last candidate, even if it's no other item's last one.
fn Deduction.doubt(self, id: ItemId, entry: EntryId) -> Doubt? {
  item = @recovery.items[id]
  if @may_be_emptied(id) { return :empty }
  if not is_verified(item, @inventory.entries[entry]) {
    return if @fit(id, entry).may_be_newer() { :different_date } else { :unverified }
  }

  if item.file is none { return none }
  if @originals.get(id) is some(original) { return :rival(original) }
  if @distrust.disputed.has(entry) { return :surplus }

  support = @support(id, entry)
  if support.is_size_alone() and @footing(id) is :contradicted { return :out_of_place }
  :resembles(try @possible_original(id, support))
}

// A damaged or second copy of one recording mustn't get the name of another by elimination.
fn Deduction.possible_original(self, id: ItemId, support: Support) -> EntryId? {
  lookalike = try @lists[id].lookalike
  resemblance = @fit(id, lookalike).support()
  may_be_copy = if resemblance.checksum {
    is_repeat =
      support.folder and (support.name or support.date) and not @distrust.overruled.has(id)
    not support.checksum and not is_repeat
  } else {
    resemblance.outweighs(support)
  }

  if may_be_copy { lookalike } else { none }
}

fn Deduction.note_doubts(edit self, except: Set<ItemId>) {
  for entry, rivals in @claims() {
    contenders = @contenders(entry, rivals)
    for id in rivals {
      if except.has(id) { continue }
      doubt = @doubt(id, entry) else Doubt.rival(
        contenders.first_where(rival => rival != id) else panic("a sole claim wins")
      )
      @note_doubt(id, doubt)
      if doubt is :different_date and @possible_original(id, @support(id, entry)) is some(other) {
        @note_doubt(id, :resembles(other))
      }
    }
  }
}

fn Deduction.note_doubt(edit self, id: ItemId, doubt: Doubt) {
  if doubt is :resembles(entry) { @resemblances[id] = entry }
  @lists[id].note(:in_doubt(doubt))
}
