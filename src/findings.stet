// Puts a finished deduction into the archivist's words. A folder's path ends in a slash.
part proofs/findings

import ./clues { Agreement }
import ./deduction { Deduction }
import ./evidence { Step }
import ./inventory { EntryId }
import ./leads
import ./near_misses { NearMisses }
import ./promises { entry_label, item_label, keeps_twins_together, labels_differ, lists }
import ./recovery { Item, ItemId }

// An inventory entry, with the names of the clues on which an item agrees and differs with it.
pub data Comparison { entry: Text, agrees: List<Text>, differs: List<Text> }

pub data Identified { recovered: Text, original: Comparison, evidence: List<Text> }

// `candidates` has the first few of `candidate_count`.
pub data Doubtful {
  recovered: Text,
  candidate_count: Int,
  candidates: List<Comparison>,
  evidence: List<Text>,
}

// `near_misses` has the first few of the `near_miss_count` lost entries that it most resembles.
pub data Unmatched {
  recovered: Text,
  near_miss_count: Int,
  near_misses: List<Comparison>,
  evidence: List<Text>,
}

// Entries that are the candidates of only `doubtful_files` files, which are too few for them all.
pub data PartlyLost { entries: List<Text>, doubtful_files: Int }

// `resembled_by` is a file that may be this one after all.
pub data Lost { entry: Text, size: Int, resembled_by: Text? = none }

// Every recovered item is in just one of the first three lists. Every file of the inventory is
// either identified, or in just one of the last three.
pub data Findings {
  identified: List<Identified> = [],
  doubtful: List<Doubtful> = [],
  unmatched: List<Unmatched> = [],
  among_doubtful: List<Text> = [],
  partly_lost: List<PartlyLost> = [],
  lost: List<Lost> = [],
}

pub fn Findings.new(deduction: Deduction, max_candidates: Size) -> Findings {
  // The identified list is the record of matches: it has each of them once, and nothing else.
  spec ids = matched(deduction, deduction.recovery.items.size)
  claim result.identified.size == ids.size
  claim every at, found in result.identified { found.shows_match(deduction, ItemId(ids[at])) }

  // Each candidate that's shown is one that the deduction kept.
  claim every found in result.doubtful {
    any id: ItemId { found.shows_candidates(deduction, id) }
  }

  claim every found in result.doubtful { are_fair(found.candidates, deduction, max_candidates) }

  claim result.accounts_for(deduction.recovery.items)

  var findings = Findings {}, lost = lost_entries(deduction)
  near = near_misses.find(deduction, lost, max_candidates)
  for id: ItemId, _ in deduction.recovery.items {
    spec done = matched(deduction, Int(id))

    invariant findings.identified.size == done.size
    invariant every at, found in findings.identified {
      found.shows_match(deduction, ItemId(done[at]))
    }

    invariant every found in findings.doubtful {
      any other: ItemId { found.shows_candidates(deduction, other) }
    }

    invariant findings.accounts_for(deduction.recovery.items[..Int(id)])

    recovered = item_path(deduction, id)
    prove deduction.recovery.items[..Int(id) + 1].map(other => item_label(other))
      == deduction.recovery.items[..Int(id)].map(other => item_label(other)) + [recovered.bytes]
    list = deduction.lists[id]
    evidence = list.evidence.steps().map(step => describe(deduction, id, step))
    if deduction.matches.by_item.get(id) is some(entry) {
      original = compare(deduction, id, entry)
      findings.identified.push(Identified { recovered, original, evidence })
    } else if list.choices.size > 0 {
      candidates = first_candidates(deduction, id, max_candidates)
      candidate_count = list.choices.size
      findings.doubtful.push(Doubtful { recovered, candidate_count, candidates, evidence })
    } else {
      misses = near.get(id) else NearMisses {}
      findings.unmatched.push(Unmatched {
        recovered,
        near_miss_count: misses.count,
        near_misses: misses.first.map(entry => compare(deduction, id, entry)),
        evidence,
      })
    }
  }

  for tangle in deduction.tangles() {
    entries = tangle.entries.map(entry => entry_path(deduction, entry))
    if entries.size > tangle.files.size {
      findings.partly_lost.push(PartlyLost { entries, doubtful_files: tangle.files.size })
    } else {
      findings.among_doubtful.append(entries)
    }
  }

  chosen_leads = leads.choose(deduction, lost, near)
  findings.lost = lost.map(entry => describe_loss(deduction, entry, chosen_leads.get(entry)))
  findings
}

fn first_candidates(deduction: Deduction, id: ItemId, limit: Size) -> List<Comparison> {
  claim are_candidates(result, deduction, id) and are_fair(result, deduction, limit)

  listed = deduction.pools.first_entries(deduction.lists[id].choices, limit)
  candidates = listed.map(entry => compare(deduction, id, entry))
  spec labels = candidates.map(candidate => candidate.entry)
  prove every at, entry in listed {
    labels[at].bytes == entry_label(deduction.inventory.entries[entry])
  }

  // A path in the list can only stand for the entry that it was made from.
  proof labels_differ(deduction.inventory)
  prove every at, entry in deduction.inventory.entries {
    lists(labels, entry) == listed.has(EntryId(at))
  }

  candidates
}

// An entry seems lost if it's nobody's match and nobody's candidate.
fn lost_entries(deduction: Deduction) -> List<EntryId> {
  var wanted = Set<EntryId>(), lost = List<EntryId>()
  for pool in Set.of(deduction.lists.items.flat_map(list => list.choices.parts)) {
    wanted.extend(deduction.pools.members(pool))
  }

  for id: EntryId, entry in deduction.inventory.entries {
    if entry.file is not none and not wanted.has(id) { lost.push(id) }
  }

  lost
}

fn describe_loss(deduction: Deduction, id: EntryId, lead: ItemId?) -> Lost {
  entry = deduction.inventory.entries[id]
  file = entry.file else panic("only files are lost")
  Lost {
    entry: entry.path,
    size: file.size,
    resembled_by: lead.map(item => item_path(deduction, item)),
  }
}

fn item_path(deduction: Deduction, id: ItemId) -> Text {
  claim result.bytes == item_label(deduction.recovery.items[id])

  deduction.recovery.items[id].label()
}

fn entry_path(deduction: Deduction, id: EntryId) -> Text {
  claim result.bytes == entry_label(deduction.inventory.entries[id])

  deduction.inventory.entries[id].label()
}

fn compare(deduction: Deduction, id: ItemId, entry: EntryId) -> Comparison {
  claim result.entry.bytes == entry_label(deduction.inventory.entries[entry])

  fit = clues.fit(deduction.recovery.items[id], deduction.inventory.entries[entry])
  Comparison {
    entry: entry_path(deduction, entry),
    agrees: clue_names(fit, :agrees),
    differs: clue_names(fit, :differs),
  }
}

fn clue_names(fit: clues.Fit, wanted: Agreement) -> List<Text> {
  named = [("size", fit.size), ("name", fit.name), ("date", fit.date), ("checksum", fit.checksum)]
  named.filter_map(((name, agreement)) => if agreement == wanted { Text(name) } else { none })
}

fn describe(deduction: Deduction, id: ItemId, step: Step) -> Text {
  left = if step.left == 0 { "none" } else { step.left.with_commas() }
  match step.reason {
    :recognized(line) => "line {line} of your decisions says so"
    :unlisted(line) => "line {line} of your decisions says that it isn't in the inventory"
    :size => {
      file = deduction.recovery.items[id].file else panic("only a file has a size")
      "its size, {file.size.with_noun("byte", "bytes")}, fits {step.left.with_noun("entry", "entries")}"
    }
    :name => "its name leaves {left}"
    :date => "its date leaves {left}"
    :checksum_conflict => "ruling out conflicting checksums leaves {left}"
    :same_contents => "its checksum outweighs a changed name or date, which makes {left}"
    :limited => "your decisions leave {left}"
    :checksum_preferred => "preferring entries that have its checksum leaves {left}"
    :holds(child) => "holding {item_path(deduction, child)} leaves {left}"
    :inside(folder) => "being in {item_path(deduction, folder)} leaves {left}"
    :reinstated(folder) =>
      "its checksum outweighs being in {item_path(deduction, folder)}, which makes {left}"
    :contents_conflict =>
      "its contents point to different folders, or to one that another folder claims"
    :nothing_inside_fits => "nothing in it shows which folder it was"
    :taken(entry) => {
      holder = deduction.matches.by_entry.get(entry) else panic("a taken entry has a match")
      "other matches, such as {item_path(deduction, holder)} = {entry_path(deduction, entry)}, leave {left}"
    }
    :better_than(rival) => "it fits better than {item_path(deduction, rival)}"
    :detached(folder) =>
      "its place in {item_path(deduction, folder)} conflicts with other evidence, and wasn't used"
    :in_doubt(:unverified) => "not firm: it couldn't be read to check the checksum"
    :in_doubt(:different_date) => "not firm: its date differs, so it may be a newer recording"
    :in_doubt(:empty) => "not firm: it's empty, so it may be any recording that lost its contents"
    :in_doubt(:out_of_place) => "not firm: only its size speaks for it"
    :in_doubt(:elsewhere) => "not firm: that entry doesn't fit the folder that it's in"
    :in_doubt(:surplus) => "not firm: a file that would be left over fits that entry too"
    :in_doubt(:resembles(entry)) =>
      "not firm: it may be a damaged or second copy of {entry_path(deduction, entry)}"
    :in_doubt(:rival(rival)) => "not firm: {item_path(deduction, rival)} fits that entry too"
  }
}
