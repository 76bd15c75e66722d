// How well one item fits one entry, and when one fit is better than another.
import ./inventory { Entry }
import ./recovery { Item }

pub type Agreement = agrees | differs | unknown

fn agreement(is_same: Bool) -> Agreement {
  if is_same { :agrees } else { :differs }
}

pub data Fit {
  size: Agreement = :unknown,
  name: Agreement = :unknown,
  date: Agreement = :unknown,
  checksum: Agreement = :unknown,
}

pub fn fit(item: Item, entry: Entry) -> Fit {
  var found_fit = Fit {}
  if item.kept_name() is some(name) { found_fit.name = agreement(name == entry.name()) }
  found = item.file else return found_fit
  listed = entry.file else return found_fit

  found_fit.size = agreement(found.size == listed.size)
  if listed.modified is some(stamp) and found.modified is some(date) {
    found_fit.date = agreement(date.stamps().has(stamp))
  }

  if listed.checksum is some(sum) and found.checksums.any(own => own.algorithm == sum.algorithm) {
    found_fit.checksum = agreement(found.checksums.has(sum))
  }

  found_fit
}

// Whether the file may be a newer recording, which just happens to have the entry's size.
pub fn Fit.may_be_newer(self) -> Bool { @date is :differs and @checksum is not :agrees }

// What speaks for a match, beyond its size. `folder` means that its neighbors fit there too.
pub data Support { name: Bool, date: Bool, checksum: Bool, folder: Bool }

pub fn Fit.support(self, folder: Bool = false) -> Support {
  Support { name: @name is :agrees, date: @date is :agrees, checksum: @checksum is :agrees, folder }
}

pub fn Support.is_size_alone(self) -> Bool { not (@name or @date or @checksum or @folder) }

// Clues have no scores, so a fit is only better if it has all of the other's clues, and another.
pub fn Support.outweighs(self, other: Support) -> Bool {
  self != other
    and @name >= other.name
    and @date >= other.date
    and @checksum >= other.checksum
    and @folder >= other.folder
}

// Returns the position of the one that outweighs all the others.
pub fn clear_winner(rivals: [Support]) -> Int? {
  claim if rivals.size == 1 { result == 0 }

  // A winner has no equal, and lacks no clue that a loser has.
  claim if result is some(winner) {
    0 <= winner < rivals.size and every at, loser in rivals {
      best = rivals[winner]
      at == winner
        or (loser != best
          and (best.name or not loser.name)
          and (best.date or not loser.date)
          and (best.checksum or not loser.checksum)
          and (best.folder or not loser.folder))
    }
  }

  if rivals.is_empty() { return none }
  var best = 0
  for at, rival in rivals {
    if rival.outweighs(rivals[best]) { best = at }
  }

  for at, rival in rivals {
    if at != best and not rivals[best].outweighs(rival) { return none }
  }

  best
}
