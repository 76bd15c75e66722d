// Checks a report's evidence as the archivist would: it follows each item's steps from the whole
// inventory down to the item's candidates. A step may only rest on steps that were followed before
// it, so evidence that goes in a circle doesn't pass. It uses none of the program's comparisons.
import ./worlds { Facts, History, Printed, World, folder_of, is_within, name_of, top }

type Entries = Set<Text>

data Trail {
  steps: List<Text>,
  followed: Int = 0,
  left: Entries,
  stages: List<Entries> = [],  // what its clues and decisions left, and then each later step
  taken: Entries = Set(),      // what other matches have taken since the last whole step
}

pub type Audit {
  world: World,
  pub readonly history: History,
  pub readonly printed: Printed,
  entries: Map<Text, Entries>,
  trails: Map<Text, Trail> = Map(),
  settled: List<(Text, Text)> = [],  // the matches whose evidence has been followed to its end
}

pub fn Audit.new(world: World) -> Audit {
  printed = world.survey()
  var audit = Audit { world, history: world.history(), printed, entries: printed.entries() }
  for (item, steps) in printed.evidence() {
    left = (world.listed.keys() + [Text(top)]).filter(entry => is_folder(entry) == is_folder(item))
    audit.trails[item] = Trail { steps, left: Set.of(left) }
    audit.follow_own_clues(item)
    audit.follow_decisions(item)
  }

  audit
}

pub fn is_folder(path: Str) -> Bool { path.ends_with("/") }

// The item's match or candidates, as reported.
pub fn Audit.entries_of(self, item: Str) -> read Entries {
  @entries.get(item) else panic("every item is reported")
}

fn reinstatement(item: Str) -> Text { "its checksum outweighs being in {folder_of(item)}" }

pub fn Audit.is_reinstated(self, item: Str) -> Bool {
  @trail(item).steps.any(step => step.starts_with(reinstatement(item)))
}

// The item's entries, but for those that its checksum keeps in spite of its folder.
pub fn Audit.entries_in_place(self, item: Str) -> Entries {
  var entries = copy @entries_of(item)
  if @is_reinstated(item) {
    entries.retain(entry => not @agrees(item, entry, "checksum"))
  }

  entries
}

fn Audit.trail(self, item: Str) -> edit Trail {
  @trails.get(item) else panic("every item is reported")
}

pub fn Audit.is_identified(self, item: Str) -> Bool {
  @printed.findings.identified.any(found => found.recovered == item)
}

pub fn Audit.children(self, folder: Str) -> List<Text> {
  @world.recovered.keys().filter(item => folder_of(item) == folder)
}

pub fn Audit.doubtful_files(self) -> List<Text> {
  @printed.findings.doubtful.map(found => found.recovered).filter(item => not is_folder(item))
}

// The most of these files that can each have a candidate of its own, among the allowed entries.
// It tries every way to share them out.
pub fn Audit.most_placed(self, files: [Text], is_allowed: fn(Str) -> Bool) -> Int {
  var ways = Set.of([List<Text>()])
  for file in files {
    for used in ways.keys() {
      for entry in @entries_of(file) {
        if is_allowed(entry) and not used.has(entry) { ways.add((used + [entry]).sorted()) }
      }
    }
  }

  ways.map(used => used.size).max() else panic("one way is to place none")
}

// The files that get no entry in one of the best ways to share the candidates out. A file that may
// be newer doesn't crowd one that can't be.
pub fn Audit.left_over_files(self) -> List<Text> {
  doubtful = @doubtful_files()
  older = doubtful.filter(file => not @may_be_newer(file, @entries_of(file)))
  unmatched = @printed.findings.unmatched.map(found => found.recovered)
  unmatched.filter(item => not is_folder(item)) + doubtful.filter(file => {
    rivals = if older.has(file) { older } else { doubtful }
    @most_placed(rivals.filter(rival => rival != file), _ => true)
      == @most_placed(rivals, _ => true)
  })
}

fn Audit.listed(self, entry: Str) -> Facts? { try @world.listed.get(entry) }

// The days of the entries that have the file's size.
fn Audit.listed_days(self, file: Facts) -> List<Int> {
  @world.listed.filter_map((_, entry) => if entry?.size == file.size { entry?.day } else { none })
}

fn Audit.usable_day(self, item: Str) -> Int? {
  file = try @world.found(item)
  is_ignored = @printed.dates == "lost"
    or (@printed.dates == "mixed" and not @listed_days(file).has(try file.day))
  if is_ignored { none } else { file.day }
}

pub fn Audit.has_odd_date(self, item: Str) -> Bool {
  file = @world.found(item) else return false
  days = @listed_days(file)
  @printed.dates == "unsure" and not days.is_empty() and days.all(day => day != file.day)
}

fn same(a: Int?, b: Int?) -> Bool? { (try a) == (try b) }

// The names of the clues on which the two agree, or else of those on which they differ.
pub fn Audit.clues(self, item: Str, entry: Str, agree: Bool = true) -> List<Text> {
  same_name: Bool? = if name_of(item).has('#') { none } else { name_of(item) == name_of(entry) }
  [
    ("size", same(@world.found(item)?.size, @listed(entry)?.size)),
    ("name", same_name),
    ("date", same(@usable_day(item), @listed(entry)?.day)),
    ("checksum", same(@world.found(item)?.sum, @listed(entry)?.sum)),
  ].filter_map(((clue, is_same)) => if is_same == agree { Text(clue) } else { none })
}

pub fn Audit.agrees(self, item: Str, entry: Str, clue: Str) -> Bool {
  @clues(item, entry).has(clue)
}

fn Audit.differs(self, item: Str, entry: Str, clue: Str) -> Bool {
  @clues(item, entry, agree: false).has(clue)
}

fn Audit.rules_out(self, item: Str, entry: Str, clue: Str) -> Bool {
  @differs(item, entry, clue) and not (clue == "date" and @has_odd_date(item))
}

pub fn Audit.may_be_newer(self, item: Str, among: Entries) -> Bool {
  among.any(entry => @differs(item, entry, "date") and not @agrees(item, entry, "checksum"))
}

pub fn Audit.may_be_emptied(self, item: Str, among: Entries) -> Bool {
  @world.found(item)?.size == 0
    and among.any(entry => not @agrees(item, entry, "name") and not @agrees(item, entry, "date"))
}

fn Audit.may_mislead(self, item: Str, among: Entries) -> Bool {
  if among.has(top) and name_of(folder_of(item)).has('#') { return true }
  not @world.was_recognized(item) and (@may_be_newer(item, among) or @may_be_emptied(item, among))
}

fn place_note(item: Str) -> Text {
  "its place in {folder_of(item)} conflicts with other evidence, and wasn't used"
}

pub fn Audit.is_out_of_place(self, item: Str) -> Bool { @trail(item).steps.has(place_note(item)) }

fn outweighs(better: [Text], worse: [Text]) -> Bool {
  better.size > worse.size and worse.all(clue => better.has(clue))
}

fn count(entries: Entries) -> Text {
  if entries.is_empty() { "none" } else { "{entries.size}" }
}

fn Audit.keeping(self, item: Str, keep: fn(Str) -> Bool) -> Entries {
  Set.of(@trail(item).left.keys().filter(entry => keep(entry)))
}

// Takes the item's next step, if it has these words.
fn Audit.follow(edit self, item: Str, words: Str, left: Entries) -> Bool {
  edit trail = @trail(item)
  if trail.steps.get(trail.followed) != words { return false }
  trail.followed += 1
  trail.left = left
  trail.stages.push(left)
  trail.taken.clear()
  true
}

fn Audit.follow_own_clues(edit self, item: Str) {
  sized = @keeping(item, entry => @agrees(item, entry, "size"))
  if @world.found(item) is some(file) {
    fitting = sized.size.with_noun("entry", "entries")
    _ = @follow(item, "its size, {file.size.with_noun("byte", "bytes")}, fits {fitting}", sized)
  }

  tests = [
    ("name", "its name"),
    ("date", "its date"),
    ("checksum", "ruling out conflicting checksums"),
  ]
  for (clue, words) in tests {
    left = @keeping(item, entry => not @rules_out(item, entry, clue))
    _ = @follow(item, "{words} leaves {count(left)}", left)
  }

  copies = sized.keys().filter(entry => @agrees(item, entry, "checksum"))
  fewest = copies.map(entry => @changes(item, entry)).min()
  left = @trail(item).left.union(Set.of(copies.filter(entry => @changes(item, entry) == fewest)))
  _ = @follow(
    item,
    "its checksum outweighs a changed name or date, which makes {count(left)}",
    left,
  )
}

fn Audit.follow_decisions(edit self, item: Str) {
  left = @keeping(item, entry => @world.allows(item, entry))
  citation = @world.citation(item)
  if citation is not none or left != @trail(item).left {
    words = citation else "your decisions leave {count(left)}"
    is_followed = @follow(item, words, left)
    @world.confirm(is_followed, "{item} has the step '{words}'")
  }

  edit trail = @trail(item)
  trail.stages = [trail.left]
}

pub fn Audit.changes(self, item: Str, entry: Str) -> Int {
  ["name", "date"].count(clue => @rules_out(item, entry, clue))
}

// Follows all that can be followed, and expects that to be all of the evidence.
pub fn Audit.confirm_evidence(edit self) {
  loop {
    progress = @progress()
    for item in @trails.keys() { @follow_next(item) }
    for item in @history.matched[@settled.size..] {
      if @next_step(item) is not none { break }
      @settled.push((item, @entries_of(item).keys()[0]))
    }

    if @progress() == progress { break }
  }

  stuck = @trails.keys().filter_map(item => "{item}: {try @next_step(item)}")
  @world.confirm(stuck.is_empty(), "these steps are true: {stuck}")
  for item, trail in @trails {
    @world.confirm(trail.left == @entries_of(item), "the steps of {item} leave what's reported")
  }
}

fn Audit.progress(self) -> Int {
  @settled.size + @trails.map((_, trail) => trail.stages.size).sum()
}

fn Audit.next_step(self, item: Str) -> Text? { try @trail(item).steps.get(@trail(item).followed) }

fn Audit.follow_next(edit self, item: Str) {
  step = @next_step(item) else return
  if step.starts_with("other matches") { return @follow_matches(item, step) }
  for (words, left) in @true_steps(item) {
    if @follow(item, words, left) { return }
  }
}

// One step stands for several matches in a row, and other items may have used what each one left.
fn Audit.follow_matches(edit self, item: Str, step: Str) {
  for (_, taken) in copy @settled {
    if not @trail(item).left.has(taken) { continue }
    left = @keeping(item, entry => entry != taken)
    edit trail = @trail(item)
    trail.left = left
    trail.stages.push(left)
    trail.taken.add(taken)
    is_done = @settled.any(((holder, entry)) => {
      @trail(item).taken.has(entry)
        and step == "other matches, such as {holder} = {entry}, leave {count(left)}"
    })

    if is_done and @follow(item, step, left) { return }
  }
}

// Returns each step that would be true of the item now, with the candidates that it would leave.
fn Audit.true_steps(self, item: Str) -> List<(Text, Entries)> {
  var steps = @true_notes(item).map(note => (note, @trail(item).left))
  children = @children(item)
  for child in children {
    if @is_out_of_place(child) or @history.copies.has(child) { continue }
    for stage in @trail(child).stages {
      if stage.is_empty() or @may_mislead(child, stage) { continue }

      left =
        @keeping(item, folder => stage.any(entry => entry != top and folder_of(entry) == folder))
      steps.push(("holding {child} leaves {count(left)}", left))
    }
  }

  if @trails.get(folder_of(item)) is some(above) and not @is_out_of_place(item) {
    for stage in above.stages.filter(folders => not folders.is_empty()) {
      left = @keeping(item, entry => entry != top and stage.has(folder_of(entry)))
      steps.push(("being in {folder_of(item)} leaves {count(left)}", left))
    }
  }

  // A folder's kept name or a decision may rule out some of those that could come back.
  regained = @entries_of(item).difference(@trail(item).left)
  may_regain = not regained.is_empty() and regained.all(entry => {
    @trail(item).stages[0].has(entry)
      and @agrees(item, entry, "checksum")
      and @clues(item, entry, agree: false).is_empty()
  })

  if may_regain and not @trail(item).left.any(entry => @agrees(item, entry, "checksum")) {
    left = @trail(item).left.union(regained)
    steps.push(("{reinstatement(item)}, which makes {count(left)}", left))
  }

  preferred = @preferred(item, @trail(item).left)
  steps.push(("preferring entries that have its checksum leaves {count(preferred)}", preferred))
  if is_folder(item) and name_of(item).has('#') and not children.any(child => @speaks(child)) {
    words = if children.any(child => @is_out_of_place(child)) {
      "its contents point to different folders, or to one that another folder claims"
    } else {
      "nothing in it shows which folder it was"
    }

    steps.push((words, Set()))
  }

  steps
}

// Leaves out each entry without a checksum, if one with the file's checksum has all of its clues.
pub fn Audit.preferred(self, item: Str, among: Entries) -> Entries {
  confirmed = among.keys().filter(entry => @agrees(item, entry, "checksum"))
  Set.of(among.keys().filter(entry => {
    confirmed.has(entry)
      or not confirmed.any(better => outweighs(@clues(item, better), @clues(item, entry)))
  }))
}

// Whether the item has a say in which folder it's in.
pub fn Audit.speaks(self, item: Str) -> Bool {
  entries = @entries_in_place(item)
  if entries.is_empty() or @is_out_of_place(item) or @may_mislead(item, entries) { return false }
  @is_identified(item) or not (@history.suspects.has(item) or @history.copies.has(item))
}

// The files that may be the original of one with another kept name or date than the entry's.
pub fn Audit.originals(self, item: Str, entry: Str) -> List<Text> {
  if @changes(item, entry) == 0 { return [] }
  @doubtful_files().filter(other => {
    other != item
      and @agrees(other, entry, "checksum")
      and @entries_in_place(other).has(entry)
      and not @fits_better(item, other, entry)
  })
}

// Whether a folder around the item has candidates, and a kept name, an `is` or something else in
// it.
fn Audit.has_neighbors(self, item: Str) -> Bool {
  folder = folder_of(item)
  if folder == top or @is_out_of_place(item) or @entries_of(folder).is_empty() { return false }
  not name_of(folder).has('#')
    or @world.was_recognized(folder)
    or @children(folder).any(other => other != item and @speaks(other))
    or @has_neighbors(folder)
}

fn Audit.alone_speaks_for(self, item: Str, folder: Str) -> Bool {
  above = folder_of(item)
  if above == top or @is_out_of_place(item) or @entries_of(above).is_empty() { return false }
  if @has_neighbors(item) { return false }
  above == folder or @alone_speaks_for(above, folder)
}

pub fn Audit.fits_better(self, item: Str, rival: Str, entry: Str) -> Bool {
  if is_folder(item) {
    return @children(item).count(child => @speaks(child))
      > 2 * @children(rival).count(child => @speaks(child))
  }

  if @agrees(item, entry, "date") and @has_odd_date(rival) { return true }
  if @agrees(rival, entry, "date") and @has_odd_date(item) { return false }

  // An original that's further down may be its copy's only neighbor.
  is_copy = @changes(item, entry) > 0 and @agrees(rival, entry, "checksum")
  if folder_of(item) == folder_of(rival)
      or (is_copy and @alone_speaks_for(rival, folder_of(item))) {
    return outweighs(@clues(item, entry), @clues(rival, entry))
  }

  // A rival that has lost may have gained its neighbors since, even through the winner.
  rival_clues = if @is_identified(item) { @clues(rival, entry) } else { @support(rival, entry) }
  outweighs(@support(item, entry), rival_clues)
}

fn Audit.support(self, item: Str, entry: Str) -> List<Text> {
  var clues = @clues(item, entry)
  if @has_neighbors(item) { clues.push("neighbors") }
  clues
}

// Returns what could be said of the item without narrowing its candidates.
fn Audit.true_notes(self, item: Str) -> List<Text> {
  // The conflict itself was met in a pass that the report doesn't show, but it takes a mishap.
  var notes: List<Text> = if @world.is_intact() { [] } else { [place_note(item)] }
  [entry] = @trail(item).left.keys() else return notes
  only = Set.of([entry])
  others = @trails.keys().filter(other => other != item and @trail(other).stages[0].has(entry))
  if @is_identified(item) {
    beaten =
      others.filter(rival => @trail(rival).stages.has(only) and @fits_better(item, rival, entry))
    return notes + beaten.map(rival => "it fits better than {rival}")
  }

  if @is_reinstated(item) {
    if @entries_of(folder_of(item)).has(folder_of(entry)) { return notes }
    return notes + [Text("not firm: that entry doesn't fit the folder that it's in")]
  }

  if @may_be_emptied(item, only) {
    return notes + [Text("not firm: it's empty, so it may be any recording that lost its contents")]
  }

  rivals = others.filter(rival => @entries_in_place(rival) == only) + @originals(item, entry)
  var doubts = rivals.map(rival => "{rival} fits that entry too")
  if not others.is_empty() {
    doubts.push("a file that would be left over fits that entry too")
  }

  if @may_be_newer(item, only) {
    doubts.push("its date differs, so it may be a newer recording")
  }

  if @world.found(item)?.sum is none and @listed(entry)?.sum is not none {
    doubts.push("it couldn't be read to check the checksum")
  }

  is_astray = @trails.keys().any(outer => is_within(item, outer) and @is_out_of_place(outer))
  if is_astray and @clues(item, entry) == ["size"] { doubts.push("only its size speaks for it") }
  for other in @world.listed.keys() {
    if not @world.allows(item, other) { continue }
    clues = @clues(item, other)
    if other != entry and clues.has("size") and (clues.has("checksum") or clues.has("date")) {
      doubts.push("it may be a damaged or second copy of {other}")
    }
  }

  notes + doubts.map(doubt => "not firm: {doubt}")
}
