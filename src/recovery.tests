import ./helpers

test "the usual recovery tools' names are numbers" {
  expect is_recovery_number(
    each(
      "#1234",
      "000017",
      "f0012345.wav",
      "FILE0001.CHK",
      "dir0000.chk",
      "inode_77",
      "OrphanFile-9",
    )
  )
}

test "other names are kept" {
  expect not is_recovery_number(
    each("news.wav", "take1.wav", "2019-03-04.wav", "01. Intro", "file", ".7", "é1", "recup_dir.1")
  )
}

fn kept_paths(naming: Naming) -> Text {
  paths = ["top/#1/2019/03", "top", "top.x", "top/#1", "top/#1/2019", "top/x7"]
  recovery = Recovery(paths.map(path => (Text(path), none)), naming)
  recovery.items.filter(item => item.has_kept_name).map(item => item.path).join(" ")
}

expect kept_paths(Naming {}) == "top top.x top/x7"
expect kept_paths(Naming { nameless_patterns: ["x*"] }) == "top top.x"

expect kept_paths(Naming { keeps_inner_names: true })
  == "top top.x top/#1/2019 top/#1/2019/03 top/x7"

test "a listing in any order becomes a tree" {
  recovery = Recovery([("a/b", none), ("a.x", none), ("a", none)], Naming {})
  expect recovery.items.map(item => item.parent) == [none, none, ItemId(0)]
  expect recovery.children[ItemId(0)] == [ItemId(2)]
}

test "what's in a container is loose" {
  recovery = Recovery([("dir1", none), ("dir1/2", none), ("dir1/2/3", none)], Naming {
    container_patterns: ["dir*"],
  })

  expect recovery.items.map(item => item.parent) == [none, none, ItemId(1)]
}

test "an item is found by its label, and by no other spelling" {
  recovery = helpers.recovery_of("1/2 5, 1.wav 5, 1-old/, 10 5, é 5")
  for id: ItemId, item in recovery.items { expect recovery.find_label(item.label()) == id }
  expect recovery.find_label(each("", "./", "/", "1", "1//", "./10", "10/", " 10", "ü")) is none
}
