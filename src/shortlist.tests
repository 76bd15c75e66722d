import ./clues
import ./helpers { inventory_of, recovery_of }

type Few = Int where 0 <= it <= 2

// A 0 leaves the clue out.
data Sketch { is_large: Bool, name: Few, day: Few, sum: Few }

fn Sketch.notation(self) -> Text {
  var text = "{["7", "a", "b"][@name]} {if @is_large { 6 } else { 5 }}"
  if @day > 0 { text.add(" d{@day}") }
  text + if @sum > 0 { " c{@sum}" } else { " unread" }
}

test "the catalog finds what a comparison with every entry finds" (
  file: Sketch,
  listed: List<Sketch>,
  has_odd_date: Bool,
) {
  inventory =
    inventory_of(List.filled_by(listed.size, at => "x{at}/{listed[at].notation()}").join(","))
  var recovery = recovery_of(file.notation())
  is_odd = has_odd_date and file.day == 0
  recovery.mark_odd_dates(_ => is_odd)
  recovery.forget_dates(_ => file.day == 0 and not is_odd)
  fits = inventory.entries.map(entry => clues.fit(recovery.items[0], entry))
  differences = fits.map(
    fit => [fit.name is :differs, fit.date is :differs and not is_odd].count(differs => differs)
  )
  possible = List
    .filled_by(fits.size, at => at)
    .filter(at => fits[at].size is :agrees and fits[at].checksum is not :differs)
  fewest = possible.filter(at => fits[at].checksum is :agrees).map(at => differences[at]).min()
  expected = possible.filter(
    at => differences[at] == 0 or (fits[at].checksum is :agrees and differences[at] == fewest)
  )

  var pools = Pools(inventory, [])
  list = shortlists(inventory, recovery, edit pools)[ItemId(0)]
  expect pools.entries(list.choices).map(id => Int(id)).sorted() == expected
  expect list.evidence.steps().last()?.left == expected.size
  for pool in list.choices.parts {
    members = pools.members(pool)
    expect members.all(id => fits[Int(id)].support() == fits[Int(members[0])].support())
    expect members.all(id => fits[Int(id)].may_be_newer() == fits[Int(members[0])].may_be_newer())
  }
}

test "each clue that narrows the list is a step" {
  inventory = inventory_of("v/a 5 d1, w/a 5 d1 c2, x/a 5 d2, y/b 5 d1, z/a 6 d1")
  var pools = Pools(inventory, [])
  steps = shortlists(inventory, recovery_of("a 5 d1 c1"), edit pools)[ItemId(0)].evidence.steps()
  expect steps.map(step => (step.reason, step.left))
    == [(:size, 4), (:name, 3), (:date, 2), (:checksum_conflict, 1)]
}

test "a folder may be any folder, or any of its name" {
  inventory = inventory_of("x/raw/a 1, y/raw/a 1, raw 1")
  var pools = Pools(inventory, [])
  lists = shortlists(inventory, recovery_of("1/, new/, raw/"), edit pools)
  expect lists.items.map(list => list.choices.size) == [5, 0, 2]
}
