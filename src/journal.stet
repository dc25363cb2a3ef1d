// The changes that a node has had from the catalog, to whatever recipe. A journal is on disk, so it
// survives a crash.
import ./history { History }
import ./piece { Change }
import ./protocol { Revision }

pub type Journal {
  // The catalog's first changes, up to the first that hasn't come.
  pub readonly history: History = History(),
  // Those that have overtaken it, by their numbers.
  early: Map<Int, Change> = Map(),
}
  // So its revision is as late as it can be.
  claim not @early.has(@history.changes.size)

pub spec fn Journal.has(self, number: Int) -> Bool {
  0 <= number < @history.changes.size or @early.has(number)
}

// Whether each change that it has is the one that was made under that number.
pub spec fn Journal.is_from(self, made: [Change]) -> Bool {
  are_from(0, @history.changes, made)
    and every number, change in @early { made.get(number) == change }
}

pub spec fn are_from(first: Int, changes: [Change], made: [Change]) -> Bool {
  0 <= first <= made.size - changes.size and changes == made[first..first + changes.size]
}

pub fn Journal.new() -> Journal {
  claim every made: [Change] { result.is_from(made) }

  Journal {}
}

// The latest revision for which it has every change.
pub fn Journal.revision(self) -> Revision { @history.changes.size }

// Takes changes that are numbered from `first`. They may be repeats, or come out of order.
pub fn Journal.record(edit self, first: Revision, changes: [Change]) {
  claim every number: Int {
    @has(number) == ((old self).has(number) or first <= number < first + changes.size)
  }

  claim every made: [Change] {
    if (old self).is_from(made) and are_from(first, changes, made) { @is_from(made) }
  }

  for number in max(first, @history.changes.size)..first + changes.size {
    @early[number] = changes[number - first]
  }

  while @early.swap_remove(@history.changes.size) is some(next) { @history.add(next) }
}
