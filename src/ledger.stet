// The replies that make up one search's answer. Whatever the coordinator asks, and however replies
// repeat or overlap, this module keeps at most one for each recipe and works out what's missing.
import ./piece { Matches }
import ./ranking { Hit, is_ranked, merge, top }
import ./span { Span, names }
import ./one_machine { sums_up }

part proofs/ledger

// The matches in `span`, which `node` found in its copy of `piece`.
pub data Part { span: Span, node: Text, piece: Span, matches: Matches }

pub type Ledger {
  pub readonly collection: Span,
  pub readonly unused: List<Span>,
  pub readonly limit: Size,
  pub readonly parts: List<Part> = [],
}
  claim every part in @parts { @collection.encloses(part.span) }
  // No recipe is in two parts.
  claim are_in_order(@parts)

spec fn are_in_order(parts: [Part]) -> Bool {
  every j in 0..parts.size {
    every i in 0..j { parts[i].span.end <= parts[j].span.start }
  }
}

pub spec fn covers(parts: [Part], id: Int) -> Bool {
  any part in parts { part.span.has(id) }
}

// Whether an answer is partial without a reply for this id.
pub spec fn Ledger.needs(self, id: Int) -> Bool { @collection.has(id) and not names(@unused, id) }

pub fn Ledger.new(collection: Span, limit: Size, unused: [Span] = []) -> Ledger {
  claim result.parts.is_empty() and result.collection == collection and result.limit == limit
  claim result.unused == unused

  Ledger { collection, unused: copy unused, limit }
}

// A count can't be taken apart, so a reply is of use only if it can replace the whole of each part
// that it overlaps. That's the case when a slow, large piece answers after some of its substitutes.
fn can_replace(span: Span, kept: Span) -> Bool { span.encloses(kept) and span != kept }

// Returns whether the reply was kept.
pub fn Ledger.record(edit self, take reply: Part) -> Bool {
  spec span = (old reply).span
  claim @collection == old @collection and @unused == old @unused and @limit == old @limit
  claim every part in @parts { (old @parts).has(part) or part == old reply }

  // What was covered stays covered.
  claim every id: Int {
    covers(@parts, id) == (covers(old @parts, id) or (result and span.has(id)))
  }

  // A reply for a portion that's missing is never turned away.
  claim if @collection.encloses(span) and not (old @parts).any(part => part.span.overlaps(span)) {
    result
  }

  // Nor is any other that has something new, unless it cuts across a part.
  claim if @collection.encloses(span) and every part in old @parts { part.span.nests_with(span) } {
    every id in span.start..span.end { covers(@parts, id) }
  }

  if not @collection.encloses(reply.span) { return false }
  if @parts.any(part => part.span.overlaps(reply.span) and not can_replace(reply.span, part.span)) {
    return false
  }

  @parts.retain(part => not part.span.overlaps(reply.span))
  at = @parts.find_where(part => part.span.start >= reply.span.end) else @parts.size
  @parts.insert(at, reply)
  true
}

// Returns the portions of the collection that need a reply and have none, in order.
pub fn Ledger.missing(self) -> List<Span> {
  claim every id: Int { names(result, id) == (@needs(id) and not covers(@parts, id)) }

  claim every j in 0..result.size {
    every i in 0..j { result[i].end < result[j].start }
  }

  @collection.without(@parts.map(part => part.span) + @unused)
}

// Adds up the parts' counts, and merges their best hits.
fn Ledger.total(self) -> Matches {
  claim result.count == @parts.sum(part => part.matches.count)
  claim result.best == best_of(@parts, @limit)

  var count = 0, best = List<Hit>()
  for part in @parts {
    count += part.matches.count
    best = merge(best, part.matches.best, @limit)
  }

  Matches { count, best }
}

spec fn best_of(parts: [Part], limit: Int) -> [Hit] {
  last = parts.last() else return []
  ranking.merged(best_of(parts[..parts.size - 1], limit), last.matches.best, limit)
}

// `everything` is all that a search on one machine finds, in order. This says that each reply is
// right about its own span.
pub spec fn has_true_parts(ledger: Ledger, everything: [Hit]) -> Bool {
  is_ranked(everything)
    and (every hit in everything { ledger.needs(hit.id) })
    and every part in ledger.parts {
      sums_up(part.matches, everything.filter(hit => part.span.has(hit.id)), ledger.limit)
    }
}

// A search's results, with its statement of coverage. Only a Ledger can make one.
pub type Answer {
  pub readonly matches: Matches,
  pub readonly parts: List<Part>,
  pub readonly missing: List<Span>,
}

pub fn Answer.is_complete(self) -> Bool { @missing.is_empty() }

// It's one machine's answer, less the recipes that it names as missing.
pub spec fn is_one_machines(answer: Answer, everything: [Hit], limit: Int) -> Bool {
  sums_up(answer.matches, everything.filter(hit => not names(answer.missing, hit.id)), limit)
    and (not answer.is_complete() or sums_up(answer.matches, everything, limit))
    and answer.matches.count <= everything.size
}

pub fn Ledger.answer(self) -> Answer {
  claim result.parts == @parts

  // It names exactly the recipes that no reply covers, and is partial if there are any.
  claim every id: Int {
    names(result.missing, id) == (@needs(id) and not covers(@parts, id))
  }

  claim result.is_complete()
    == every id in @collection.start..@collection.end { covers(@parts, id) or names(@unused, id) }
  claim every everything: [Hit] {
    if has_true_parts(self, everything) { is_one_machines(result, everything, @limit) }
  }

  missing = @missing()
  matches = @total()
  prove if missing.size > 0 { names(missing, missing[0].start) }
  prove every everything: [Hit] {
    if has_true_parts(self, everything) {
      sums_up(matches, everything.filter(hit => not names(missing, hit.id)), @limit)
    }
  } by {
    parts_add_up(@parts, everything, @limit)
  }

  Answer { matches, parts: @parts, missing }
}
