// The changes that a node has had from the catalog, to whatever recipe. A journal is on disk, so it
// survives a crash.
import ./piece { Change }
import ./protocol { Revision }

pub type Journal {
  // The catalog's first changes, up to the first that hasn't come.
  pub readonly changes: List<Change> = [],
  // Those that have overtaken it, by their numbers.
  early: Map<Int, Change> = Map(),
}

pub fn Journal.new() -> Journal { Journal {} }

// The latest revision for which it has every change.
pub fn Journal.revision(self) -> Revision { @changes.size }

// Takes changes that are numbered from `first`. They may be repeats, or come out of order.
pub fn Journal.record(edit self, first: Revision, changes: [Change]) {
  for number in max(first, @changes.size)..first + changes.size {
    @early[number] = changes[number - first]
  }

  while @early.swap_remove(@changes.size) is some(next) { @changes.push(next) }
}
