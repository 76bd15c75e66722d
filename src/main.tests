// Helpers that run the real main on a simulated machine. The tests that use them are in
// scenarios/, in a file for each subject:
//   printing     the report, as text and as JSON
//   inputs       bad inputs, and the options on made-up names
//   listing      names that can't be read, or that go during the survey
//   folders      the archive's top, and folders whose contents disagree
//   empty_files  files that came back empty
//   copies       files that compete for one entry
//   neighbors    neighbors that contradict a file's checksum
//   leads        the file that a lost entry points to
//   dates        dates that were kept, reset or shifted
//   decisions    the archivist's `is`, `unlisted`, `not` and `in`
//   restoring    what's copied, what's refused, and what a failure leaves
//   made_up      surveying and restoring the archives of worlds.tests
import time
import server/scenarios { CommandResult, main_host, run_command, write_file }

pub fn on_machine(scene: fn()) { scenarios.run(main, autostart: false, scene) }

// Writes the inventory to list.csv, and each file, a path with its contents, below heap/.
pub fn with_heap(inventory: Str, heap: [(Str, Str)], scene: fn()) {
  on_machine(() => {
    write_file("list.csv", inventory)
    for (path, bytes) in heap { write_file("heap/{path}", bytes) }
    scene()
  })
}

// Surveys such a heap once. `heard` has the rows of the decisions.
pub fn survey_heap(
  inventory: Str,
  heap: [(Str, Str)],
  options: Str = "",
  heard: Str? = none,
) -> CommandResult {
  var surveyed = CommandResult {}
  with_heap(inventory, heap, () => {
    surveyed = if heard is some(rows) {
      run_with_decisions(rows, options)
    } else {
      run_command("list.csv heap {options}")
    }
  })

  surveyed
}

pub const sample_inventory = """
  path,size,checksum
  news/mon.wav,9,cbf43926
  news/tue.wav,9,
  jazz/a.wav,2,
  jazz/b.wav,2,
  jazz/c.wav,3,
  """

// In this heap 1 and 2 are identified, 3 is doubtful and 4 is unmatched.
pub fn with_sample(scene: fn()) {
  heap = [("1", "123456789"), ("2", "987654321"), ("3", "ab"), ("4", "x")]
  with_heap(sample_inventory, heap, scene)
}

pub fn write_dated(path: Str, contents: Str, modified: Str) {
  moment = time.parse(modified) else panic("that's a time")
  main_host().edit_disk(fake => fake.time = moment.micros() * 1000)
  write_file(path, contents)
}

pub fn run_with_decisions(rows: Str, options: Str = "") -> CommandResult {
  write_file("heard.csv", "recovered,verdict,entry\n{rows}")
  run_command("list.csv heap --decisions heard.csv {options}")
}

// Each file below out/, hidden ones too, as "path=contents".
pub fn restored() -> List<Text> {
  main_host()
    .edit_disk(fake => {
      fake.files.filter_map((path, bytes) => "{try path.strip_prefix("out/")}={bytes.utf8_lossy()}")
    })
    .sorted()
}
