import ./audit { Audit }
import ./worlds

test "each step of the evidence is true, and together they leave just what's reported" (seed: u64) {
  copied = worlds.with_renamed_copy(seed)
  emptied = worlds.messy(seed).map(world => world.with_empty_files())
  usual = worlds.intact(seed) + worlds.messy(seed) + worlds.messy_days(seed) + worlds.crowded(seed)
  decided = worlds.rightly_decided(seed) + worlds.decided(seed)
  wrapped = worlds.messy(seed).map(world => world.with_outer_folders())
  for world in usual + copied + emptied + decided + wrapped {
    var audit = Audit(world)
    audit.confirm_evidence()
    for found in audit.printed.findings.identified {
      world.confirm(not found.evidence.is_empty(), "{found.recovered} shows its evidence")
    }
  }
}

test "each comparison names just the clues that agree, and those that differ" (seed: u64) {
  for world in worlds.messy(seed) + worlds.decided(seed) {
    audit = Audit(world)
    findings = audit.printed.findings
    compared = findings.identified.map(found => (found.recovered, [found.original].list()))
      + findings.doubtful.map(found => (found.recovered, found.candidates))
      + findings.unmatched.map(found => (found.recovered, found.near_misses))
    for (item, comparisons) in compared {
      for shown in comparisons {
        is_true = shown.agrees == audit.clues(item, shown.entry)
          and shown.differs == audit.clues(item, shown.entry, agree: false)
        world.confirm(is_true, "{item} is compared truly with {shown.entry}")
      }
    }
  }
}
