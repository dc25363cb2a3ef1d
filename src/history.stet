// A node's changes in the catalog's order, indexed by id. Finding what has become of a span's
// recipes takes one step for each that has changed, however often it had before.
//
// The catalog has its own index, `change_numbers`. Keep the two separate, since `--check` relies on
// that one to catch a mistake in this one.
import fnv
import sorted { SortedMap }
import ./one_machine { last_change }
import ./piece { Change }
import ./protocol { Revision }
import ./span { Span }

const no_change = -1

pub type History {
  pub readonly changes: List<Change> = [],
  // The number of each id's last change, and for each change, of the one before it to the same id.
  newest: SortedMap<Int, Int> = SortedMap(),
  previous: List<Int> = [],
  sketches: List<u64> = [],  // For each change, of its recipe's tags.
}
  claim @newest.is_valid() and @previous.size == @changes.size == @sketches.size
  claim every number, change in @changes {
    if change.recipe is some(recipe) {
      every tag in recipe.tags { has_bit(@sketches[number], bit_of(tag)) }
    }
  }
  claim every change in @changes { @newest.has(change.id) }
  claim every entry in @newest.entries() {
    is_last_before(@changes, @changes.size, entry.key, entry.value)
  }
  claim every number, change in @changes {
    is_last_before(@changes, number, change.id, @previous[number])
  }

// Whether that's the number of the id's last change before `end`, or `no_change` if it had none.
spec fn is_last_before(changes: [Change], end: Int, id: Int, number: Int) -> Bool {
  no_change <= number < end <= changes.size
    and (number == no_change or changes[number].id == id)
    and every later in number + 1..end { changes[later].id != id }
}

pub fn History.new() -> History {
  claim result.changes.is_empty()

  History {}
}

pub fn History.add(edit self, take change: Change) {
  claim @changes == old @changes + [old change]

  @previous.push(@newest.put(change.id, @changes.size) else no_change)
  @sketches.push(if change.recipe is some(recipe) { sketch_of(recipe.tags) } else { 0 })
  @changes.push(change)
}

pub fn History.has_changed(self, id: Int, revision: Revision) -> Bool {
  require revision <= @changes.size
  claim result == (last_change(@changes[..revision], id) is not none)

  @newest.get(id) is some(newest) and @as_of(revision, id, newest) != no_change
}

// Returns the posts that stood at the revision in the span, in the order of their ids. It leaves
// out most of those that have none of the tags.
pub fn History.candidates(self, span: Span, tags: [Text], revision: Revision) -> List<Change> {
  require revision <= @changes.size
  spec changes = @changes[..revision]
  claim every change in result {
    span.has(change.id) and last_change(changes, change.id) == change
  }

  claim every id in span.start..span.end {
    if last_change(changes, id) is some(change) and has_any_tag(change, tags) { result.has(change) }
  }

  claim every j in 0..result.size {
    every i in 0..j { result[i].id < result[j].id }
  }

  wanted = sketch_of(tags)
  var found = List<Change>()
  newest = @newest_in(span)
  for at, entry in newest {
    invariant every change in found {
      every i in at..newest.size { change.id < newest[i].0 }
    }

    invariant every i in 0..at {
      if last_change(changes, newest[i].0) is some(change) and has_any_tag(change, tags) {
        found.has(change)
      }
    }

    number = @as_of(revision, entry.0, entry.1)
    if number != no_change and @may_have_tag(number, wanted) { found.push(@changes[number]) }
  }

  found
}

// Returns each of the span's ids that has changed, in order, with the number of its newest change.
fn History.newest_in(self, span: Span) -> List<(Int, Int)> {
  claim every (id, number) in result {
    span.has(id) and is_last_before(@changes, @changes.size, id, number)
  }

  claim every j in 0..result.size {
    every i in 0..j { result[i].0 < result[j].0 }
  }

  claim every change in @changes {
    if span.has(change.id) {
      any (id, _) in result { id == change.id }
    }
  }

  @newest.iter().at_least(span.start).less_than(span.end).map((id, number) => (id, number))
}

fn History.may_have_tag(self, number: Int, wanted: u64) -> Bool {
  proved require 0 <= number < @changes.size
  claim if @changes[number].recipe is some(recipe) {
    every tag in recipe.tags {
      if has_bit(wanted, bit_of(tag)) { result }
    }
  }

  (@sketches[number] & wanted) != 0
}

spec fn has_any_tag(change: Change, tags: [Text]) -> Bool {
  change.recipe is some(recipe) and any tag in tags { recipe.tags.has(tag) }
}

// Goes back from the number of the id's newest change, past those made since the revision.
fn History.as_of(self, revision: Revision, id: Int, newest: Int) -> Int {
  proved require revision <= @changes.size and is_last_before(@changes, @changes.size, id, newest)
  claim no_change <= result < revision
  claim last_change(@changes[..revision], id) == @changes.get(result)

  var number = newest
  while number >= revision { number = @previous[number] }
  proof one_machine.finds_last_change(@changes[..revision], id, number)
  number
}

// Sets one bit for each tag. If two sketches have no bit in common, they have no tag in common.
fn sketch_of(tags: [Text]) -> u64 {
  claim every tag in tags { has_bit(result, bit_of(tag)) }

  var sketch: u64 = 0
  for tag in tags { sketch |= u64(1) << bit_of(tag) }
  sketch
}

type Bit = Int where 0 <= it < 64

fn bit_of(tag: Str) -> Bit { Int(fnv.hash_32(tag) % 64) }

spec fn has_bit(sketch: u64, bit: Bit) -> Bool { ((sketch >> bit) & 1) == 1 }
