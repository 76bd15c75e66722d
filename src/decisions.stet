// What the archivist decided after listening, read from CSV.
import csv
import ./recovery { Recovery }

pub table Verdict | word: Str {
  unlisted        | "unlisted"
}

// The paths are labels, as in the report. `entry` is empty if the item is unlisted.
pub data Decision { line: Int, recovered: Text, verdict: Verdict, entry: Text }

pub data BadDecision { line: Int, message: Text }

const column_names: List<Text> = ["recovered", "verdict", "entry"]

// Returns the decisions without their repeats, and the names of the columns that it didn't use.
pub fn parse(text: Str) -> (List<Decision>, List<Text>) {
  read_rows(text) catch csv.ParseError(e) {
    fail BadDecision { line: e.line, message: "{e.kind.message()}" }
  }
}

fn read_rows(text: Str) -> (List<Decision>, List<Text>) {
  var reader = csv.named_reader(text, csv.guess_separator(text))
  reader.rename_columns(heading => heading.trim().lower_ascii())
  if not column_names.all(name => reader.names.has(name)) {
    fail BadDecision {
      line: 1,
      message: "the first row must name the columns recovered, verdict and entry",
    }
  }

  var decisions = Map<(Text, Verdict, Text), Decision>()
  while reader.next() {
    decision = read_row(reader)
    _ = decisions.get_or_insert((decision.recovered, decision.verdict, decision.entry), decision)
  }

  (decisions.values(), reader.names.filter(name => not column_names.has(name)))
}

fn cell(row: csv.Reader, column: Str) -> Text {
  row.get(column) else panic("the header has every column")
}

fn read_row(row: csv.Reader) -> Decision {
  (line, word, entry) = (row.line, cell(row, "verdict"), cell(row, "entry"))
  verdict = Verdict.all.first_where(known => known.word == word.trim())
    else fail BadDecision { line, message: "the verdict must be unlisted" }
  if verdict is :unlisted and not entry.is_empty() {
    fail BadDecision { line, message: "the entry must be left empty for an unlisted item" }
  }

  Decision { line, recovered: cell(row, "recovered"), verdict, entry }
}

fn Decision.refusal(self, message: Str) -> BadDecision { BadDecision { line: @line, message } }

fn Decision.missing(self, label: Str, place: Str) -> BadDecision {
  @refusal("{place} has no {if label.ends_with("/") { "folder" } else { "file" }} \"{label}\"")
}

// Gives each decision to its item, or fails at the first bad one.
pub fn attach(decisions: [Decision], edit recovery: Recovery) {
  for decision in decisions {
    id = recovery.find_label(decision.recovered)
      else fail decision.missing(decision.recovered, "the surveyed folder")
    recovery.add_decision(id, decision)
  }
}
