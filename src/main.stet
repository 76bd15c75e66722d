// survey INVENTORY FOLDER
import cli
import io
import system
import zone
import ./dating { Dating }
import ./decisions { BadDecision, Decision }
import ./disk
import ./inventory { Inventory }
import ./recovery { Naming }
import ./report { IdentifiedFile, Report, add_printable }
import ./restorer { Inputs, Refusal, Restorer }
import ./scan { Scan }

type CandidateLimit = u32 where it >= 1

// Matches the files from a disk recovery to an old inventory, and never changes them.
data Options {
  inventory: cli.File,  // a CSV file with the columns path, size, modified and checksum
  folder: cli.File,  // the recovered files and folders
  decisions: cli.File?,  // what you heard: a CSV file with the columns recovered, verdict and entry
  dates: Dating?,  // what became of the dates, which is otherwise guessed
  inner_names: Bool,  // names inside a numbered folder are real, even if they're numbers
  nameless: List<Text>,  // more names that the recovery made up, such as 'carved_*'
  container: List<Text>,  // folders that the recovery filled at random, such as 'dir*'
  candidates: CandidateLimit = 5,  // list at most N candidates for each file
  json: Bool,  // print the report as JSON
  restore: cli.File?,  // copy each identified file to its entry's path below this folder
}

Options is cli.Cli {
  inventory as "INVENTORY",
  folder as "FOLDER",
  decisions as "--decisions FILE",
  dates as "--dates",
  nameless as "--nameless PATTERN",
  container as "--container PATTERN",
  restore as "--restore FOLDER"
}

data BadInventory { message: Text }

// Decoding it as file names are decoded lets paths that aren't UTF-8 match byte for byte.
fn read_text(path: Path) -> Text { system.decode_file_name(io.reader(path).read_all()) }

fn read_inventory(path: Path) -> Inventory {
  text = read_text(path)
  (listed, unused_columns) = inventory.parse(text) catch e {
    fail BadInventory { message: "inventory line {e.line}: {e.message}" }
  }

  // A misspelled heading would otherwise lose the checksums without a word.
  for column in unused_columns { Log.line("survey: ignoring the inventory's column {column}") }
  listed
}

fn read_decisions(file: Path?) -> List<Decision> {
  path = file else return []
  (decided, unused_columns) = decisions.parse(read_text(path))
  for column in unused_columns { Log.line("survey: ignoring the decisions' column {column}") }
  decided
}

// The report is made from what was read, and no other is printed.
claim before Report.new(listed, scanned, _, _) {
  (last read_inventory returned parsed and identical(parsed, listed))
    and (last Scan.new returned scan and identical(scan, scanned))
}

claim before Scan.new(_, listing, _, _, _, decided) {
  (last disk.list returned seen and identical(seen, listing))
    and (last read_decisions returned parsed and parsed == decided)
}

claim before Report.as_text(shown) { last Report.new returned made and identical(made, shown) }
claim before Report.as_json(shown) { last Report.new returned made and identical(made, shown) }

claim before io.write_stdout(output) {
  (last Report.as_text returned text and output == text.bytes)
    or (last Report.as_json returned json and output == json.bytes)
}

// Nothing is restored without --restore, or before the report has been written.
claim before Restorer.restore {
  io.write_stdout returned _
    and any cli.read<Options> returned options { options.restore is not none }
}

// A file is only restored under the name that the report gives it.
claim before Restorer.restore(_, recovered, entry) {
  last Report.new returned made and any found in made.findings.identified {
    found.recovered == recovered and found.original.entry == entry
  }
}

fn survey(options: Options) -> (Report, Restorer?) {
  claim before Report.new(_, _, chosen, limit) {
    chosen == options.dates and limit == options.candidates
  }

  archive_zone = zone.local(system.time_zone())
  inputs = Inputs { inventory: options.inventory.path(), decisions: options.decisions?.path() }
  listed = read_inventory(inputs.inventory)
  decided = read_decisions(inputs.decisions)
  top = io.Folder.open_to_read(options.folder.path())
  naming = Naming {
    nameless_patterns: options.nameless,
    container_patterns: options.container,
    keeps_inner_names: options.inner_names,
  }

  listing = disk.list(top)
  scan = Scan(top, listing, listed, naming, archive_zone, decided)
  restorer = if options.restore is some(destination) {
    Restorer(top, options.folder.path(), listing.tree, destination.path(), inputs)
  } else {
    none
  }

  _ = take listing  // It's large, and the report doesn't need it.
  (Report(listed, scan, options.dates, options.candidates), restorer)
}

// Returns how many were restored.
fn restore_files(take restorer: Restorer, files: [IdentifiedFile]) -> Int {
  var restored = 0
  for file in files {
    outcome = restorer.restore(file.recovered, file.entry) catch e {
      warn("not restored", file.entry, match e {
        io.Error(error) => error.unquoted()
        Refusal(:among_recovered) => "it would be among the recovered files"
        Refusal(:is_inventory) => "it would replace the inventory"
        Refusal(:is_decisions) => "it would replace your decisions"
        Refusal(:same_name_as(other)) => "this disk takes it for the same path as {other}"
      })

      continue
    }

    match outcome {
      :confirmed => restored += 1
      :unconfirmed(error) => warn("may not survive a power cut", file.entry, error.unquoted())
    }
  }

  restored
}

// A log line would put quotes around the path, and cut a long one short.
fn warn(problem: Str, entry: Str, reason: Str) {
  var line = "survey: {problem}: "
  add_printable(edit line, "{entry}: {reason}")
  io.print_error(line)
}

fn main() -> u8 {
  claim never uses files except [files.read, Restorer.restore]

  options = cli.read<Options>("survey") catch e { return cli.report(e) }
  (report, restorer) = survey(options) catch e {
    return match e {
      BadInventory(bad) => io.report(2, "survey: {system.unquoted_line(bad.message)}")
      BadDecision(bad) =>
        io.report(2, "survey: decisions line {bad.line}: {system.unquoted_line(bad.message)}")
      io.Error(error) => io.report(2, "survey: {error}")
      zone.UnknownZone(error) => io.report(2, "survey: {system.unquoted_line(error.text())}")
    }
  }

  if report.dates is :unsure(_, shifted) and shifted > 0 {
    Log.line(
      "survey: files that seem shifted in time: {shifted}. If a clock was out, as in summer time, use --dates lost"
    )
  }

  is_incomplete = report.is_incomplete()
  to_restore: List<IdentifiedFile> = if restorer is none { [] } else { report.identified_files() }
  printed = if options.json { report.as_json() } else { report.as_text() }
  io.write_stdout(printed) catch e { return io.report(3, "survey: the report was cut short: {e}") }

  if is_incomplete { Log.line("survey: some files or folders couldn't be read") }
  if take restorer is some(chosen) {
    restored = restore_files(chosen, to_restore)
    Log.line("survey: files restored: {restored} of {to_restore.size}")
    if restored < to_restore.size { return 4 }
  }

  if is_incomplete { 1 } else { 0 }
}
