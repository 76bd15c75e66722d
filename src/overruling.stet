// A file is overruled if only its neighbors keep it from an entry that has its checksum. They may
// be damaged or newer, or it may be a repeat, so neither side wins. Its folder goes by them, and
// narrows it as usual. But it gets no other name, and has that entry back when all else is settled.
part of deduction

// Distrusts the neighbors of each file that's newly overruled. Once there are none, it's known
// which entries will come back, and the matches have to stand with those too.
fn Deduction.review_overruled(edit self) {
  overruled = @find_overruled()
  newcomers = overruled.keys().filter(id => not @distrust.overruled.has(id))
  if not newcomers.is_empty() {
    @distrust_neighbors(newcomers)
  } else if not overruled.is_empty() {
    @dispute_as_if_reinstated(overruled)
  }
}

fn Deduction.distrust_neighbors(edit self, newcomers: [ItemId]) {
  @distrust.overruled.extend(newcomers)

  // What their matches had settled is open again, and a preference mustn't settle it another way.
  for id in @summed_files() {
    left = @fits(id, @lists[id].choices)
    went_by_checksum = @lists[id].has_preferred_checksum
      or (not left.is_empty() and left.all(((_, support)) => support.checksum))
    if not went_by_checksum { @distrust.unsettled.add(id) }
  }
}

// With their entries back, there may be too many files for those entries.
fn Deduction.dispute_as_if_reinstated(edit self, overruled: Map<ItemId, Choices>) {
  proved require every id, entries in overruled { @may_offer(id, entries) }

  in_place = overruled.map((id, _) => (id, @lists[id].choices))
  for id, entries in overruled { @add_candidates(id, entries) }
  @dispute_matches(@surplus_files())
  for (id, choices) in in_place { @lists[id].choices = choices }
}

// These candidates narrow nothing, so a jingle's can't mislead its neighbors.
fn Deduction.reinstate(edit self, overruled: Map<ItemId, Choices>) {
  proved require every id, entries in overruled { @may_offer(id, entries) }

  for id, entries in overruled {
    folder = @recovery.items[id].parent else panic("only what's in a folder has neighbors")
    @add_candidates(id, entries)
    @lists[id].note(:reinstated(folder))
    if @lists[id].choices.size == 1 { @note_doubt(id, :elsewhere) }
  }
}

// They're listed before those that the file has.
fn Deduction.add_candidates(edit self, id: ItemId, entries: Choices) {
  proved require @may_offer(id, entries)

  @lists[id].choices = @pools.union(entries.parts + @lists[id].choices.parts)
}

fn Deduction.summed_files(self) -> List<ItemId> {
  var files = List<ItemId>()
  for id: ItemId, item in @recovery.items {
    if not item.checksums().is_empty() { files.push(id) }
  }

  files
}

// Maps each overruled file to the entries that it's kept from.
fn Deduction.find_overruled(edit self) -> Map<ItemId, Choices> {
  claim every id, entries in result { @may_offer(id, entries) }

  known = @known_places()
  var overruled = Map<ItemId, Choices>(), sieve = Sieve()
  for id in @summed_files() {
    invariant every file, entries in overruled { @may_offer(file, entries) }

    folder = @recovery.items[id].parent else continue
    (free, _) =
      @pools.sift(@dropped_entries(id), edit sieve, entry => not @matches.by_entry.has(entry))
    entries = if known.get(folder) is some(places) { @pools.within(free, places) } else { free }
    if entries.size > 0 { overruled[id] = entries }
  }

  overruled
}

// The entries that have the file's checksum, and no other name or date, if it has none of them
// left. It may have lost an undated one to its own date.
fn Deduction.dropped_entries(self, id: ItemId) -> Choices {
  claim @may_offer(id, result)

  left = @lists[id].choices.parts.map(pool => @pool_fit(id, pool))
  if left.any(fit => fit.checksum is :agrees) { return Choices() }

  needs_date = not left.is_empty() and left.all(fit => fit.date is :agrees)
  @pools.union(@lists[id].own.parts.filter(pool => {
    fit = @pool_fit(id, pool)
    fit.checksum is :agrees
      and fit.name is not :differs
      and if needs_date { fit.date is :agrees } else { fit.date is not :differs }
  }))
}

// What each folder can be, going only by the kept names and the decisions of the folder and those
// around it, and by an `is` inside it. A folder that they say nothing about is left out.
fn Deduction.known_places(edit self) -> Map<ItemId, Choices> {
  var above_recognized = Set<ItemId>()
  for id: ItemId, item in reverse @recovery.items {
    if (item.was_recognized() or above_recognized.has(id))
        and @is_witness(id)
        and item.parent is some(folder) {
      above_recognized.add(folder)
    }
  }

  var known = Map<ItemId, Choices>()
  for id: ItemId, item in @recovery.items {
    list = @lists[id]
    if item.file is not none or list.choices.size == 0 { continue }
    if item.was_recognized() or above_recognized.has(id) {
      known[id] = list.choices
    } else if item.parent is some(folder)
        and known.get(folder) is some(places)
        and not @distrust.detached.has(id) {
      known[id] = @pools.within(list.own, places)
    } else if item.has_kept_name or list.is_limited {
      known[id] = list.own
    }
  }

  known
}
