// Made-up archives of any shape, and what a recovery made of them. They have few sizes, days and
// names, so that much is ambiguous. A world is plain numbers and paths, so that a test can judge a
// report without asking the program whether two things fit.
import json { Json }
import random { Rng }
import ./dating { Dating, DateJudgment }
import ./deduction { Deduction }
import ./findings { Findings }
import ./helpers { with_deduction }
import ./report { Report }

// `sum` stands for a file's contents. It's none if no checksum was recorded, or could be read.
// `minute` is counted from the start of `day`. Only a shifted world has one, and no Audit knows it.
pub data Facts { size: Int, day: Int?, minute: Int? = none, sum: Int? }

// Paths are written as in the report, so a folder's ends in a slash. It has no facts.
pub type Tree = Map<Text, Facts?>

// A row of the decisions.
pub data Said { item: Text, verdict: Text, entry: Text }

pub fn Said.allows(self, entry: Str) -> Bool {
  match @verdict {
    "is" => entry == @entry
    "not" => entry != @entry
    "in" => entry != top and (folder_of(entry) == @entry or @allows(folder_of(entry)))
    else => false
  }
}

// `truth` has the original path of each recovered item that's known to be intact.
pub data World {
  listed: Tree = Map(),
  recovered: Tree = Map(),
  truth: Map<Text, Text> = Map(),
  dates: Dating? = none,
  heard: List<Said> = [],
}

pub const top = "./"
pub const cksum_of_nothing = 4_294_967_295
pub const recovery_day = 9999
const worlds_per_seed = 20

pub fn folder_of(path: Str) -> Text {
  if path.trim_suffix("/").cut_last('/') is (above, some(_)) { "{above}/" } else { top }
}

pub fn name_of(path: Str) -> Text { path.trim_prefix(folder_of(path)) }

pub fn path_in(folder: Str, name: Str) -> Text {
  if folder == top { name } else { "{folder}{name}" }
}

pub fn is_within(path: Str, outer: Str) -> Bool {
  path == outer or (outer.ends_with("/") and path.starts_with(outer))
}

pub fn pick<T: Copy>(edit rng: Rng, among: [T]) -> T {
  rng.choice(among) else panic("there's something to pick")
}

fn folders_of(tree: Tree) -> List<Text> {
  tree.keys().filter(path => path.ends_with("/")) + [Text(top)]
}

// The inventory is up to date, all of its recordings differ, and none was damaged or moved. The
// smallest worlds come first, so that a failure is easy to read.
pub fn intact(seed: u64) -> List<World> {
  var rng = random.new(seed)
  List.filled_by(worlds_per_seed, at => draw(edit rng, 2 + at * 3 / 4))
}

pub fn World.is_intact(self) -> Bool { @truth.size == @recovered.size }

// An intact world in which every recording is two folders deep, in a season of a show, and some
// were always empty. A season that's cut off from its show comes back at the top.
pub fn with_seasons(seed: u64) -> List<World> {
  var rng = random.new(seed)
  List.filled_by(worlds_per_seed, at => draw_seasons(edit rng, 3 + at / 2))
}

// An intact world of hourly recordings, whose times are all out by the same number of minutes. The
// last one has a size of its own.
pub fn shifted(seed: u64, minutes: Int) -> World {
  var rng = random.new(seed), world = World {}
  largest = rng.between(0, 2)
  for hour in 0..=30 {
    size = if hour == 30 { 9 } else { rng.between(0, largest) }
    facts = Facts { size, day: 5, minute: 60 * hour, sum: none }
    world.listed["hour{hour}"] = facts
    world.recovered["#{hour}"] = Facts { ..facts, minute: 60 * hour + minutes, sum: hour }
    world.truth["#{hour}"] = "hour{hour}"
  }

  world
}

// Files were also copied, damaged, moved, renamed and added.
pub fn messy(seed: u64) -> List<World> { with_mishaps(intact(seed), seed) }

pub fn messy_days(seed: u64) -> List<World> { with_mishaps(with_like_days(seed), seed) }

fn with_mishaps(take worlds: List<World>, seed: u64) -> List<World> {
  var rng = random.new(~seed)
  for edit world in worlds {
    world.truth.clear()
    world.dates = pick(edit rng, [none, none, some(Dating.kept), some(:mixed), some(:lost)])
    for number in 0..rng.between(1, 4) { world.add_mishap(edit rng, "#9{number}") }
  }

  worlds
}

// An intact world, and a later copy of a recording that's listed with its checksum. It's called
// "copy", and has no neighbors but the original's.
pub fn with_renamed_copy(seed: u64) -> List<World> {
  var rng = random.new(~seed), worlds = intact(seed)
  for edit world in worlds {
    summed = world.truth.filter_map((path, original) => {
      if (try world.listed.get(original))?.sum is none { none } else { Text(path) }
    })

    original = rng.choice(summed) else continue
    some(some(facts)) = world.recovered.get(original) else panic("only a file has a checksum")
    duplicate = Facts { ..facts, day: pick(edit rng, [facts.day, recovery_day]) }
    folder = pick(edit rng, [Text(top), "#90/", folder_of(original)])
    add_file(edit world.recovered, folder, "copy", duplicate)
  }

  worlds
}

// An intact world, but that one recording came back empty. The archive also had an empty marker,
// which has no recording's name or date.
pub fn with_emptied_recording(seed: u64) -> List<World> {
  var rng = random.new(~seed), worlds = intact(seed)
  for edit world in worlds {
    files = world.recovered.filter_map((path, file) => (Text(path), try file))
    (path, facts) = rng.choice(files) else continue
    world.recovered[path] = Facts { ..facts, size: 0 }
    _ = world.truth.swap_remove(path)
    marker = Facts { size: 0, day: pick(edit rng, [none, some(4)]), sum: none }
    add_file(edit world.listed, pick(edit rng, folders_of(world.listed)), "marker", marker)
  }

  worlds
}

// Each folder at the top of the recovery is put inside another with its number, which wasn't in
// the archive. So #1/a becomes #1/#1/a, and the items stay in the same order.
pub fn World.with_outer_folders(self) -> World {
  var world = World { listed: @listed, dates: @dates }
  for path, file in @recovered {
    (first, below) = path.cut('/')
    outer = if below is not none and first.has('#') { "{first}/" } else { "" }
    if not outer.is_empty() { world.recovered[outer] = none }
    world.recovered[outer + path] = file
    if @truth.get(path) is some(original) { world.truth[outer + path] = original }
  }

  world
}

// Four days have the same two jingles, though only some of the entries have their checksums, and
// other recordings that all differ. One day's folder came back intact, with most of its dates
// reset. Another's may have kept its name, and nothing in it.
pub fn with_jingles(seed: u64) -> List<World> {
  var rng = random.new(seed)
  List.filled_by(worlds_per_seed, _ => {
    var world = World {}
    kept = Facts { size: 9, day: 9, sum: 9 }
    add_file(edit world.listed, top, "kept", kept)
    add_file(edit world.recovered, top, "#9", kept)
    if rng.chance(0.3) { world.recovered["x/"] = none }

    inner = pick(edit rng, ["s/", "#2/"])
    for at, name in ["intro", "outro", "a", "b"] {
      is_inner = rng.chance(0.25)
      for day, folder in ["w/", "x/", "y/", "z/"] {
        world.listed[folder] = none
        if rng.chance(0.2) { continue }
        is_jingle = at < 2
        size = if is_jingle { at + 1 } else { rng.between(3, 5) }
        sum = if is_jingle { size } else { 10 * at + day }
        add_file(edit world.listed, if is_inner { "{folder}s/" } else { folder }, name, Facts {
          size,
          day: if is_jingle and rng.chance(0.3) { none } else { day },
          sum: if is_jingle and rng.chance(0.4) { sum } else { none },
        })

        if folder != "w/" { continue }
        found = Facts { size, day: if rng.chance(0.1) { day } else { recovery_day }, sum }
        found_name = if rng.chance(0.3) { Text(name) } else { "#10{at}" }
        world.recovered["#1/"] = none
        add_file(edit world.recovered, "#1/{if is_inner { inner } else { "" }}", found_name, found)
      }
    }

    world
  })
}

// The days of two weeks have recordings of much the same names and sizes, and only some days have
// checksums. Each day's "a" is the same jingle. What came back is intact.
pub fn with_like_days(seed: u64) -> List<World> {
  var rng = random.new(seed)
  List.filled_by(worlds_per_seed, at => {
    var world = World {}, archive: Tree = Map()
    for day, folder in ["v/x/", "w/x/", "v/y/", "w/y/"].first_items(2 + at / 7) {
      for path in [folder_of(folder), Text(folder)] {
        archive[path] = none
        world.listed[path] = none
      }

      (is_dated, is_summed) = (rng.chance(0.3), rng.chance(0.5))
      for hour, name in ["a", "b", "c"] {
        if rng.chance(0.2) { continue }
        facts = Facts { size: min(hour + 1, 2), day, sum: 1 + hour * (10 + day) }
        archive[folder + name] = facts
        world.listed[folder + name] = Facts {
          size: facts.size,
          day: if is_dated { facts.day } else { none },
          sum: if is_summed { facts.sum } else { none },
        }
      }
    }

    world.recover(edit rng, archive)
    world
  })
}

// All the files have one size, and the two sides are drawn apart. So files compete for entries, and
// their folders mislead, far more often than after a few mishaps.
pub fn crowded(seed: u64) -> List<World> {
  var rng = random.new(seed)
  List.filled_by(worlds_per_seed, at => {
    var world = World {
      dates: pick(edit rng, [none, some(Dating.kept), some(:mixed), some(:lost)]),
    }

    for number in 0..3 + at / 3 {
      name = pick(edit rng, ["a", "b", "c", "d"])
      add_file(edit world.listed, pick(edit rng, [top, "x/", "y/"]), name, Facts {
        size: 1,
        day: if rng.chance(0.6) { rng.between(1, 3) } else { none },
        sum: if rng.chance(0.2) { rng.between(1, 3) } else { none },
      })

      found_name = if rng.chance(0.4) { pick(edit rng, [Text("a"), "b"]) } else { "#10{number}" }
      facts = Facts {
        size: 1,
        day: pick(edit rng, [1, 2, 3, recovery_day]),
        sum: rng.between(1, 3),
      }

      add_file(edit world.recovered, pick(edit rng, [top, "#1/", "#2/"]), found_name, facts)
    }

    world
  })
}

// The inventory has seasons, as above. The recovered files are drawn apart from it, and are up to
// two folders deep. If `is_dated`, every entry has a date.
pub fn with_strays(seed: u64, is_dated: Bool = false) -> List<World> {
  var rng = random.new(seed)
  List.filled_by(worlds_per_seed, at => {
    var world = World {
      listed: draw_seasons(edit rng, 3 + at / 2).listed,
      dates: pick(edit rng, [none, none, some(Dating.kept), some(:lost)]),
    }

    for _, edit file in world.listed {
      if is_dated and edit file is some(facts) { facts.day = facts.day else 1 }
    }

    for number in 0..2 + at / 3 {
      outer = pick(edit rng, [top, "#1/", "#2/"])
      folder = pick(edit rng, [Text(outer), path_in(outer, seasons[1]), path_in(outer, "#3/")])
      size = rng.between(0, 2)
      name = if rng.chance(0.3) { takes[size] } else { "#4{number}" }
      sum: Int? = if number == 0 and rng.chance(0.3) { none } else { rng.between(0, 2) }
      add_file(edit world.recovered, folder, name, Facts { size, day: rng.between(0, 2), sum })
    }

    world
  })
}

// Both sides have the same three numbered folders, and no names. Either may have no files, or
// dozens, which share a few sizes, days and checksums.
pub fn nameless(seed: u64) -> List<World> {
  var rng = random.new(seed)
  List.filled_by(worlds_per_seed, at => World {
    listed: draw_nameless(edit rng, 3 * at, usual_day: none, usual_sum: none),
    recovered: draw_nameless(edit rng, 3 * at, usual_day: recovery_day, usual_sum: 0),
    dates: pick(edit rng, [none, some(Dating.kept)]),
  })
}

// An intact world, with decisions that are all true.
pub fn rightly_decided(seed: u64) -> List<World> { with_true_decisions(intact(seed), seed) }

pub fn with_true_decisions(take worlds: List<World>, seed: u64) -> List<World> {
  var rng = random.new(seed +% 1)
  for edit world in worlds {
    for _ in 0..rng.between(1, 8) {
      var said = world.draw_decision(edit rng) else break
      original = world.truth.get(said.item) else continue
      if said.verdict == "is" { said.entry = original }
      if said.allows(original) { world.heard.push(said) }
    }
  }

  worlds
}

// Worlds of every kind, with decisions that needn't be true, but that the survey has to accept.
pub fn decided(seed: u64) -> List<World> {
  var rng = random.new(seed +% 1)
  emptied_worlds = messy(seed).map(world => world.with_empty_files())
  kinds = [
    rightly_decided(seed),
    messy(seed),
    messy_days(seed),
    crowded(seed),
    with_renamed_copy(seed),
    with_jingles(seed),
    emptied_worlds,
  ]
  List.filled_by(worlds_per_seed, at => {
    var world = World { ..kinds[rng.below(kinds.size)][at], truth: Map() }
    for _ in 0..rng.between(1, 6) {
      said = world.draw_decision(edit rng) else break
      if world.accepts(said) { world.heard.push(said) }
    }

    world
  })
}

// Its paths are there, and are of the kinds that its verdict needs.
pub fn World.draw_decision(self, edit rng: Rng) -> Said? {
  item = try rng.choice(@recovered.keys())
  verdict = pick(edit rng, ["is", "is", "is", "not", "not", "not", "in", "in", "unlisted"])
  if verdict == "unlisted" { return Said { item, verdict, entry: "" } }
  entries = if verdict == "in" or item.ends_with("/") {
    folders_of(@listed)
  } else {
    @listed.keys().filter(path => not path.ends_with("/"))
  }

  Said { item, verdict, entry: try rng.choice(entries) }
}

// Whether the decision could be right, beside those that were made.
pub fn World.accepts(self, said: Said) -> Bool {
  heard = @heard + [said]
  heard.filter(made => made.verdict == "is").all(named => {
    sum = (@listed.get(named.entry) else none)?.sum
    (sum is none or sum == @found(named.item)?.sum) and heard.all(other => {
      if other.item == named.item { return other.allows(named.entry) }
      other.verdict != "is" or other.entry != named.entry
    })
  })
    and not ["in", "unlisted"].all(verdict => {
      heard.any(made => made.item == said.item and made.verdict == verdict)
    })
}

pub fn World.allows(self, item: Str, entry: Str) -> Bool {
  @heard.all(said => said.item != item or said.allows(entry))
}

pub fn World.was_recognized(self, item: Str) -> Bool {
  @heard.any(said => said.item == item and said.verdict == "is")
}

// The evidence of an item that one decision settles.
pub fn World.citation(self, item: Str) -> Text? {
  at = try @heard.find_where(said => said.item == item and said.verdict is "is" | "unlisted")
  words = if @was_recognized(item) { "so" } else { "that it isn't in the inventory" }
  "line {at + 2} of your decisions says {words}"
}

// Makes the files of one byte empty. The entries that have a checksum get `listed_sum` for it.
pub fn World.with_empty_files(self, listed_sum: Int? = none) -> World {
  World {
    ..self,
    listed: emptied(@listed, listed_sum),
    recovered: emptied(@recovered, cksum_of_nothing),
  }
}

fn emptied(take tree: Tree, sum: Int?) -> Tree {
  for _, edit file in tree {
    if edit file is some(facts) and facts.size == 1 {
      facts.size = 0
      if facts.sum is not none { facts.sum = sum }
    }
  }

  tree
}

fn add_file(edit tree: Tree, folder: Str, name: Str, facts: Facts) {
  add_folder(edit tree, folder)
  tree[path_in(folder, name)] = facts
}

fn add_folder(edit tree: Tree, folder: Str) {
  if folder == top { return }
  add_folder(edit tree, folder_of(folder))
  tree[folder] = none
}

fn draw(edit rng: Rng, size: Int) -> World {
  var world = World {}, archive: Tree = Map()
  folder_share = pick(edit rng, [0.0, 0.2, 0.3, 0.5])
  sizes = rng.between(1, 5)
  for sum in 1..=size {
    folder = pick(edit rng, folders_of(archive))
    if rng.chance(folder_share) {
      archive[path_in(folder, pick(edit rng, ["x/", "y/", "z/"]))] = none
    } else {
      facts = Facts { size: rng.between(1, sizes), day: rng.between(1, 3), sum }
      archive[path_in(folder, pick(edit rng, ["a", "b", "c", "d", "e"]))] = facts
    }
  }

  (dated_share, summed_share) = (draw_share(edit rng), draw_share(edit rng))
  for path, file in archive {
    world.listed[path] = file.map(facts => Facts {
      size: facts.size,
      day: if rng.chance(dated_share) { facts.day } else { none },
      sum: if rng.chance(summed_share) { facts.sum } else { none },
    })
  }

  world.recover(edit rng, archive)
  world
}

const shows: List<Text> = ["p/", "q/", "r/"]
const seasons: List<Text> = ["x/", "y/", "z/"]
const takes: List<Text> = ["a", "b", "c"]

type Fate = in_folder | named_in_folder | loose | lost

fn draw_seasons(edit rng: Rng, size: Int) -> World {
  var world = World {}
  (show_count, season_count) = (rng.between(1, 3), rng.between(1, 3))
  (dated_share, summed_share) = (draw_share(edit rng), draw_share(edit rng))
  reset_share = draw_share(edit rng)
  is_cut_off = seasons.map(_ => rng.chance(0.4))
  keeps_names = shows.map(_ => rng.chance(0.5))
  for sum in 1..=size {
    (show, season) = (rng.below(show_count), rng.below(season_count))
    (folder, name) = (shows[show] + seasons[season], pick(edit rng, takes))
    if world.listed.has(folder + name) { continue }
    day: Int? = if rng.chance(dated_share) { rng.between(1, 2) } else { none }
    listed = Facts {
      size: rng.between(0, 2),
      day,
      sum: if rng.chance(summed_share) { sum } else { none },
    }

    add_file(edit world.listed, folder, name, listed)

    fate = pick(edit rng, Fate.all)
    if fate is :lost { continue }
    var place = Text(top)
    if fate is not :loose {
      above = if is_cut_off[season] { Text(top) } else { "#1{show}/" }
      is_named = keeps_names[show] and above != top
      place = path_in(above, if is_named { seasons[season] } else { "#2{show}{season}/" })
      if above != top { world.truth[above] = shows[show] }
      world.truth[place] = folder
    }

    found_name = if fate is :named_in_folder { name } else { "#3{sum}" }
    found_day = if rng.chance(reset_share) { recovery_day } else { day else recovery_day }
    add_file(edit world.recovered, place, found_name, Facts { ..listed, day: found_day, sum })
    world.truth[path_in(place, found_name)] = folder + name
  }

  world
}

fn draw_nameless(edit rng: Rng, most: Int, usual_day: Int?, usual_sum: Int?) -> Tree {
  var tree: Tree = Map()
  for number in 0..rng.between(0, most) {
    add_file(edit tree, pick(edit rng, ["#0/", "#1/", "#2/"]), "#{number}", Facts {
      size: rng.between(0, 2),
      day: pick(edit rng, [usual_day, some(1), some(2)]),
      sum: pick(edit rng, [usual_sum, some(1), some(2)]),
    })
  }

  tree
}

fn draw_share(edit rng: Rng) -> F64 { pick(edit rng, [0.0, 0.3, 0.7, 1.0]) }

// What's cut off from its folder comes back at the top, under a number.
fn World.recover(edit self, edit rng: Rng, archive: Tree) {
  (reset_share, named_share) = (draw_share(edit rng), draw_share(edit rng))
  var places = Map<Text, Text>(), numbers = List.filled_by(archive.size + 1, at => 100 + at)
  rng.shuffle(edit numbers)
  for at, original in [Text(top)] + archive.keys() {
    if rng.chance(if original == top { 0.6 } else { 0.15 }) { continue }
    var file = archive.get(original) else none
    var path = if file is none { "#{numbers[at]}/" } else { "#{numbers[at]}" }
    if places.get(folder_of(original)) is some(folder) and rng.chance(0.8) {
      path = folder + if rng.chance(named_share) { name_of(original) } else { path }
    }

    if edit file is some(facts) and rng.chance(reset_share) { facts.day = recovery_day }
    places[original] = path
    @recovered[path] = file
    @truth[path] = original
  }

  true_dating = if reset_share == 0.0 { Dating.kept } else { :mixed }
  @dates = pick(edit rng, [none, none, some(true_dating), some(:lost)])
}

type Mishap =
  | copied
  | moved
  | renamed
  | damaged
  | redated
  | unreadable
  | added
  | listed_twice
  | boxed

// `number` is a name that nothing has yet.
fn World.add_mishap(edit self, edit rng: Rng, number: Str) {
  files = @recovered.filter_map((path, file) => (Text(path), try file))
  (path, facts) = rng.choice(files) else return
  name = pick(edit rng, [number, number, "a", "b"])
  elsewhere = path_in(pick(edit rng, folders_of(@recovered)), name)
  mishap = pick(edit rng, Mishap.all)
  if mishap is :moved | :renamed | :boxed { _ = @recovered.swap_remove(path) }
  match mishap {
    :copied | :moved => @recovered[elsewhere] = facts
    :renamed => @recovered[path_in(folder_of(path), name)] = facts
    :damaged => @recovered[path] = Facts { ..facts, sum: 50 + facts.size }
    :redated => @recovered[path] = Facts { ..facts, day: rng.between(1, 4) }
    :unreadable => @recovered[path] = Facts { ..facts, sum: none }
    :added => {
      size = rng.between(1, 4)
      @recovered[elsewhere] = Facts { size, day: recovery_day, sum: 50 + size }
    }
    :listed_twice => @listed[path_in(pick(edit rng, folders_of(@listed)), "again")] = facts
    :boxed => {
      box = path_in(folder_of(elsewhere), pick(edit rng, ["{number}/", Text("x/"), Text("found/")]))
      @recovered[box] = none
      @recovered[box + name_of(path)] = facts
    }
  }
}

// Writes the tree as helpers.tests reads it.
pub fn notation(tree: Tree, is_recovered: Bool = false) -> Text {
  rows = tree.map((path, file) => {
    facts = file else return Text(path)
    day = facts.day.map(number => " d{number}") else ""
    minute = facts.minute.map(number => " t{number}") else ""
    sum = facts.sum.map(number => " c{number}") else if is_recovered { " unread" } else { "" }
    "{path} {facts.size}{day}{minute}{sum}"
  })

  rows.join(", ")
}

pub fn heard_notation(heard: [Said]) -> Text {
  heard.map(said => "{said.item} {said.verdict} {said.entry}").join(", ")
}

// What the survey learns of a file. It only reads one if an entry of its size has a checksum
// that says something.
pub fn World.found(self, item: Str) -> Facts? {
  file = try try @recovered.get(item)
  is_read = @listed.any(
    (_, entry) => entry?.size == file.size and entry?.sum is some(sum) and sum != cksum_of_nothing
  )
  Facts { ..file, sum: if is_read { file.sum } else { none } }
}

pub fn World.found_notation(self) -> Text {
  notation(
    Map.of_pairs(@recovered.map((item, _) => (Text(item), @found(item)))),
    is_recovered: true,
  )
}

pub fn World.deduce<T: Owned>(self, use: fn(DateJudgment, Deduction) -> T) -> T {
  with_deduction(notation(@listed), @found_notation(), @dates, heard_notation(@heard), use)
}

pub fn World.report(self) -> Report {
  @deduce((dates, deduced) => Report { dates, findings: Findings(deduced, 999), skipped: [] })
}

// What the report leaves out.
pub data History {
  matched: List<Text>,   // in the order of their matches
  suspects: List<Text>,  // These were left with one candidate or none, and no match, in some pass.
  copies: List<Text>,    // These wait for a possible original.
  // Preferring their checksums could cost a neighbor, as some pass showed.
  unpreferred: List<Text>,
  // Neighbors kept these from the entries with their checksums, in some pass.
  overruled: List<Text>,
  has_conflict: Bool,  // Some pass detached an item or disputed a match.
}

pub fn World.history(self) -> History {
  @deduce((_, deduced) => {
    paths = deduced.recovery.items.map(item => item.path + if item.file is none { "/" } else { "" })
    History {
      matched: deduced.matches.by_item.map((id, _) => paths[Int(id)]),
      suspects: deduced.distrust.muted.map(id => paths[Int(id)]),
      copies: deduced.originals.map((id, _) => paths[Int(id)]),
      unpreferred: deduced.distrust.stranders.union(deduced.distrust.unsettled)
        .map(id => paths[Int(id)]),
      overruled: deduced.distrust.overruled.map(id => paths[Int(id)]),
      has_conflict: not (deduced.distrust.detached.is_empty()
        and deduced.distrust.disputed.is_empty()),
    }
  })
}

// The report as a script would read it, with every candidate listed.
pub data Printed is Json { dates: Text, findings: Findings }

pub fn World.survey(self) -> Printed { json.decode<Printed>(@report().as_json()) }

// Each recovered item's match, or its candidates.
pub fn Printed.entries(self) -> Map<Text, Set<Text>> {
  var entries = Map<Text, Set<Text>>()
  for found in @findings.identified { entries[found.recovered] = Set.of([found.original.entry]) }
  for found in @findings.doubtful {
    entries[found.recovered] = Set.of(found.candidates.map(candidate => candidate.entry))
  }

  for found in @findings.unmatched { entries[found.recovered] = Set() }
  entries
}

pub fn Printed.evidence(self) -> List<(Text, List<Text>)> {
  @findings.identified.map(found => (found.recovered, found.evidence))
    + @findings.doubtful.map(found => (found.recovered, found.evidence))
    + @findings.unmatched.map(found => (found.recovered, found.evidence))
}

// Like `expect`, but a failure shows the world, in a form that a plain test can take.
pub fn World.confirm(self, holds: Bool, rule: Str) {
  var broken = ""
  if not holds {
    recovered = notation(@recovered, is_recovered: true)
    broken = "{rule}, in '{notation(@listed)}', '{recovered}', dates {@dates?.name else "guessed"}"
    if not @heard.is_empty() { broken.add(", heard '{heard_notation(@heard)}'") }
  }

  expect broken == ""
}
