// The survey's report: what it promises, and its text for the archivist or JSON for a script.
part proofs/report

import codec
import json { Json }
import system
import ./choices { are_tied }
import ./dating { Dating, DateJudgment }
import ./deduction { Deduction }
import ./disk { Skipped }
import ./findings { Comparison, Doubtful, Findings, Identified, matched }
import ./inventory { Entry, EntryId, Inventory }
import ./promises {
  are_twins, entry_label, has_checksum_of, has_name_or_date_of, has_other_date, is_confirmed,
  is_kept, is_permitted, is_singled_out, item_label, keeps_twins_together, may_be, was_recognized,
}
import ./recovery { Item, ItemId }
import ./scan { Scan }

pub data Report { dates: DateJudgment, findings: Findings, skipped: List<Skipped> }

pub data IdentifiedFile { recovered: Text, entry: Text }

data JsonReport is Json { dates: Str, findings: Findings, skipped: List<Skipped> }

pub fn Report.new(
  inventory: Inventory,
  take scan: Scan,
  chosen: Dating?,
  max_candidates: Size,
) -> Report {
  // Each item that was read is identified, doubtful or unmatched, and is there just once.
  claim result.findings.accounts_for((old scan).recovery.items)

  // No entry is named twice.
  claim every later, found in result.findings.identified {
    every earlier in 0..later {
      result.findings.identified[earlier].original.entry != found.original.entry
    }
  }

  // An item is identified as whatever entry the archivist says it is.
  claim every item in (old scan).recovery.items {
    every decision in item.decisions {
      if decision.verdict is :same_as {
        any found in result.findings.identified {
          found.recovered.bytes == item_label(item) and found.original.entry == decision.entry
        }
      }
    }
  }

  // No match pairs a file with a folder, or contradicts a decision, and a file was read with its
  // entry's checksum if it has one. The rest holds unless the archivist recognized it. It has its
  // entry's size. Unless the report says that dates were set aside, only a checksum excuses a date
  // that differs. An empty file has its entry's name or date.
  claim every found in result.findings.identified {
    is_sound_match(found, (old scan).recovery.items, inventory.entries, result.dates)
  }

  // The archivist's choice about the dates stands, and nobody else chooses mixed.
  claim if chosen is some(choice) {
    result.dates == :taken_as(choice)
  } else {
    result.dates != :taken_as(:mixed)
  }

  // No candidate has another size than was read, or a conflicting checksum, or is ruled out by a
  // decision.
  claim every found in result.findings.doubtful {
    has_sound_candidates(found, (old scan).recovery.items, inventory.entries)
  }

  // Of two entries that nothing tells apart, neither is named. A list of candidates has both or
  // neither, unless it's as long as it may be.
  claim every found in result.findings.identified {
    every a in inventory.entries {
      every b in inventory.entries {
        if are_twins(a, b, (old scan).recovery.items) {
          found.original.entry.bytes != entry_label(a)
        }
      }
    }
  }

  claim every found in result.findings.doubtful {
    found.candidates.size == max_candidates
      or keeps_twins_together(
        found.candidates.map(candidate => candidate.entry),
        inventory.entries,
        (old scan).recovery.items,
      )
  }

  proof promises.labels_differ(inventory)
  dates = dating.judge_dates(edit scan.recovery, inventory, chosen)

  // Judging the dates changes nothing else that the claims speak of.
  spec scanned = (old scan).recovery.items
  prove scanned.map(item => item_label(item)) == scan.recovery.items.map(item => item_label(item))
  prove every at, item in scanned { item.kept_name() == scan.recovery.items[at].kept_name() }
  prove every entry in inventory.entries {
    is_kept(entry.name(), scanned) == is_kept(entry.name(), scan.recovery.items)
      and is_singled_out(entry, scanned) == is_singled_out(entry, scan.recovery.items)
  }

  deduced = deduction.deduce(inventory, scan.recovery)
  findings = Findings(deduced, max_candidates)
  proof shows_just_the_matches(findings.identified, deduced)
  proof names_no_twin(findings.identified, deduced, inventory.entries, scanned)
  proof matches_are_sound(findings.identified, deduced, inventory.entries, scanned, dates)
  proof candidates_are_sound(findings.doubtful, deduced, inventory.entries, scanned)
  proof names_each_recognized_item(findings.identified, deduced, scanned)
  Report { dates, findings, skipped: scan.skipped }
}

pub spec fn is_sound_match(
  found: Identified,
  scanned: [Item],
  entries: [Entry],
  dates: DateJudgment,
) -> Bool {
  any item in scanned {
    any entry in entries {
      found.recovered.bytes == item_label(item)
        and found.original.entry.bytes == entry_label(entry)
        and (item.file is none) == (entry.file is none)
        and is_permitted(item, entry)
        and (entry.file?.checksum is none or has_checksum_of(item, entry))
        and if not was_recognized(item) {
          is_confirmed(item, entry)
            and (item.file?.size != 0 or has_name_or_date_of(item, entry))
            and if dates is :taken_as(:kept) | :unsure(_, _) and has_other_date(item, entry) {
              has_checksum_of(item, entry)
            }
        }
    }
  }
}

pub spec fn has_sound_candidates(found: Doubtful, scanned: [Item], entries: [Entry]) -> Bool {
  any item in scanned {
    found.recovered.bytes == item_label(item) and every candidate in found.candidates {
      any entry in entries {
        candidate.entry.bytes == entry_label(entry)
          and may_be(item, entry)
          and is_permitted(item, entry)
      }
    }
  }
}

pub fn Report.is_incomplete(self) -> Bool { @skipped.any(skipped => skipped.is_failure) }

pub fn Report.identified_files(self) -> List<IdentifiedFile> {
  @findings.identified
    .filter(found => is_file(found.recovered))
    .map(found => IdentifiedFile { recovered: found.recovered, entry: found.original.entry })
}

pub fn Report.as_json(take self) -> Text {
  json.encode(JsonReport { dates: @dates.name(), findings: @findings, skipped: @skipped }) + "\n"
}

pub fn Report.as_text(self) -> Text {
  var page = Page {}
  page.add_summary(self)
  page.add_section("IDENTIFIED", @findings.identified, (edit section, found) => {
    section.add_line("{found.recovered} = {describe(found.original)}")
    section.add_evidence(found.evidence)
  })

  page.add_section("DOUBTFUL", @findings.doubtful, (edit section, found) => {
    section.add_line("{found.recovered} may be")
    section.add_entries("?", found.candidates, found.candidate_count)
    section.add_evidence(found.evidence)
  })

  page.add_section("UNMATCHED", @findings.unmatched, (edit section, found) => {
    section.add_line(found.recovered)
    section.add_evidence(found.evidence)
    section.add_entries("~", found.near_misses, found.near_miss_count)
  })

  page.add_section("PROBABLY AMONG THE DOUBTFUL FILES", @findings.among_doubtful, Page.add_line)
  page.add_section("PARTLY LOST", @findings.partly_lost, (edit section, group) => {
    shortfall = (group.entries.size - group.doubtful_files).with_commas()
    section.add_line("At least {shortfall} of these {group.entries.size.with_commas()}:")
    for entry in group.entries { section.add_line("    {entry}") }
  })

  page.add_section("SEEMS LOST", @findings.lost, (edit section, lost) => {
    lead = lost.resembled_by.map(file => "; but see {file} above") else ""
    section.add_line("{lost.entry}  ({lost.size.with_noun("byte", "bytes")}{lead})")
  })

  page.add_section("NOT READ", @skipped, (edit section, skipped) => {
    section.add_line("{skipped.path}: {skipped.reason}")
  })

  page.text
}

fn describe(comparison: Comparison) -> Text {
  var notes = List<Text>()
  if not comparison.agrees.is_empty() { notes.push("same {comparison.agrees.join(", ")}") }
  if not comparison.differs.is_empty() { notes.push("different {comparison.differs.join(", ")}") }
  if notes.is_empty() { comparison.entry } else { "{comparison.entry}  ({notes.join("; ")})" }
}

fn describe_dates(judgment: DateJudgment) -> Text {
  match judgment {
    :taken_as(dating) => "taken as {dating.name}, so {dating.description}"
    :shifted => "they seem shifted, so no date was used"
    :unsure(odd_files, _) => {
      counted = odd_files.with_noun(
        "file whose date fits no entry of its size",
        "files whose dates fit no entry of their size",
      )
      "unsure, with {counted}. "
        + "--dates mixed (they were reset) or --dates kept (they're newer) would settle them"
    }
  }
}

type Page { text: Text = "" }

fn Page.add_summary(edit self, report: Report) {
  findings = report.findings
  identified = findings.identified.count(found => is_file(found.recovered)).with_commas()
  doubtful = findings.doubtful.count(found => is_file(found.recovered)).with_commas()
  unmatched = findings.unmatched.count(found => is_file(found.recovered)).with_commas()
  in_doubt = findings.among_doubtful.size + findings.partly_lost.sum(group => group.entries.size)
  lost = findings.lost.size.with_commas()
  @add_line("Recovered files: {identified} identified, {doubtful} doubtful, {unmatched} unmatched")
  @add_line(
    "Inventory files: {identified} found, {in_doubt.with_commas()} in doubt, {lost} seemingly lost"
  )
  @add_line("Dates: {describe_dates(report.dates)}")
  if report.is_incomplete() {
    @add_line("This survey is incomplete. See NOT READ, at the end.")
  }
}

fn is_file(path: Str) -> Bool { not path.ends_with("/") }

fn Page.add_section<T>(edit self, title: Str, rows: [T], add_row: fn(edit Page, T)) {
  if not rows.is_empty() { @text.add("\n{title}\n") }
  for row in rows { add_row(edit self, row) }
}

fn Page.add_entries(edit self, mark: Str, listed: [Comparison], total: Int) {
  for comparison in listed { @add_line("    {mark} {describe(comparison)}") }
  if total > listed.size {
    @add_line("    {mark} and {(total - listed.size).with_commas()} more")
  }
}

fn Page.add_evidence(edit self, evidence: [Text]) {
  for step in evidence { @add_line("    - {step}") }
}

fn Page.add_line(edit self, line: Str) {
  add_printable(edit @text, line)
  @text.push('\n')
}

// A name from a broken disk can hold anything, so bytes that aren't printable text appear as \xNN.
pub fn add_printable(edit text: Text, line: Str) {
  bytes = system.raw_name_bytes(line)
  var at = 0
  while at < bytes.size {
    if bytes.decode_char(at) is some((char, size)) and not char.is_unsafe_to_print() {
      text.push_char(char)
      at += size
    } else {
      text.add("\\x{codec.hex([bytes[at]])}")
      at += 1
    }
  }
}
