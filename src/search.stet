// One running search: the replies that it has, and the portions that it's still waiting for.
//
// A search's first portions are the collection less its unused ids, and portions are only ever
// divided. So however late a reply comes, either the ledger can use all of it or it has nothing
// new.
import ./ledger { Ledger, Part, covers, has_true_parts, is_one_machines }
import ./one_machine { has_distinct_ids, is_right, ranks_all }
import ./piece { Query, Recipe }
import ./planner { Offer, Step }
import ./portion { Portion, Tried }
import ./protocol { Outcome, Revision, Scope, Silence }
import ./ranking { Hit }
import ./span { Span, names }
import ./substitution { Cause }

pub type Search {
  pub readonly query: Query,
  pub readonly revision: Revision,
  pub readonly deadline: Duration,
  pub readonly ledger: Ledger,
  pub readonly waiting: List<Portion>,
  // Every span that some node has been asked about.
  pub readonly requests: Set<Span> = Set(),
  // The unanswered requests. A node that says that it lacks the span has answered.
  silences: Set<Silence> = Set(),
  // The nodes that have said that they're behind, and about which spans.
  pub readonly behind: Map<Text, Set<Span>> = Map(),
}
  claim @ledger.limit == @query.limit
  // The waiting portions are exactly what the ledger lacks, and no recipe is in two of them.
  claim every id: Int {
    awaits(@waiting, id) == (@ledger.needs(id) and not covers(@ledger.parts, id))
  }
  claim are_apart(@waiting)
  // Any two requests are apart or nested, and none has just some of a waiting portion.
  claim every a in @requests {
    every b in @requests { a.nests_with(b) }
  }
  claim every request in @requests {
    every portion in @waiting {
      request.encloses(portion.span) or not request.overlaps(portion.span)
    }
  }
  claim every portion in @waiting {
    if portion.status is :left_over(_) { not @requests.has(portion.span) }
  }
  claim every request in @requests { @ledger.collection.encloses(request) }
  // Nobody is asked about an unused id.
  claim every request in @requests {
    every id in request.start..request.end { not names(@ledger.unused, id) }
  }
  claim every part in @ledger.parts { @requests.has(part.span) }

pub spec fn awaits(portions: [Portion], id: Int) -> Bool {
  any portion in portions { portion.span.has(id) }
}

spec fn are_apart(portions: [Portion]) -> Bool {
  every j in 0..portions.size {
    every i in 0..j { not portions[i].span.overlaps(portions[j].span) }
  }
}

// Whether each reply that the search has kept is what one machine finds in its span, given the
// recipes as they stood when the search began.
pub spec fn Search.has_right_parts(self, recipes: [Frozen<Recipe>]) -> Bool {
  every part in @ledger.parts { is_right(part.matches, part.span, recipes, @query) }
}

pub fn Search.new(scope: Scope, query: Query, now: Duration, deadline: Duration) -> Search {
  claim identical(result.query, query) and result.deadline == deadline
  claim result.ledger.collection == scope.collection and result.ledger.parts.is_empty()
  claim result.ledger.unused == scope.unused and result.revision == scope.revision
  claim names(scope.unused, scope.collection.start) or not result.waiting.is_empty()

  ledger = Ledger(scope.collection, query.limit, scope.unused)
  waiting = ledger.missing().map(span => Portion { span, status: :unasked, due: now, tried: [] })
  Search { query, revision: scope.revision, deadline, ledger, waiting }
}

// Returns the waiting portions that pass the test, each with its position.
pub fn Search.find_portions(self, test: fn(Portion) -> Bool) -> List<(Int, Portion)> {
  claim @still_has(result) and every (_, portion) in result { test(portion) }
  claim every at, portion in @waiting {
    if test(portion) { result.has((at, portion)) }
  }

  var found = List<(Int, Portion)>()
  for at, portion in @waiting {
    if test(portion) { found.push((at, portion)) }
  }

  found
}

// Whether each of these portions is at its position, and they're in order.
pub spec fn Search.still_has(self, found: [(Int, Portion)]) -> Bool {
  every j, (at, portion) in found {
    @waiting.get(at) == portion and every i in 0..j { found[i].0 < at }
  }
}

// Divides the portion at `at` among the best offers, and returns the plan. The first share takes
// its place, so that the other waiting portions keep their positions.
pub fn Search.divide(
  edit self,
  at: Int,
  offers: [Offer],
  tried: Tried,
  due: Duration,
  cause: Cause,
) -> List<Step> {
  require 0 <= at < @waiting.size
  spec divided = (old @waiting)[at].span
  claim identical(self, Search {
    ..old self,
    waiting: @waiting,
    requests: @requests,
    silences: @silences,
  })

  claim @waiting.size >= old @waiting.size
  claim every i in 0..old @waiting.size { i == at or @waiting[i] == (old @waiting)[i] }
  claim every request in old @requests { @requests.has(request) }
  claim every request in @requests { (old @requests).has(request) or divided.encloses(request) }
  claim every step in result {
    divided.encloses(step.span) and (step.offer is none or @requests.has(step.span))
  }

  whole = @waiting[at]
  steps = planner.plan(whole.span, offers)
  shares = steps.map(step => cause.share(whole, step, tried, due))
  prove awaits(@waiting, divided.start) and awaits(@waiting, divided.end - 1)
  prove @ledger.collection.encloses(divided)
  prove are_apart(shares)
  prove every share in shares { divided.encloses(share.span) }
  prove every id: Int { awaits(shares, id) == divided.has(id) }
  add_requests(edit @requests, steps)
  replace_portion(edit @waiting, at, shares)
  @silences.extend(steps.filter_map(step => Silence {
    span: step.span,
    node: try step.offer?.node,
  }))

  steps
}

fn add_requests(edit requests: Set<Span>, steps: [Step]) {
  claim every span: Span {
    requests.has(span)
      == ((old requests).has(span)
        or any step in steps { step.offer is not none and step.span == span })
  }

  for step in steps {
    if step.offer is not none { requests.add(step.span) }
  }
}

fn replace_portion(edit portions: List<Portion>, at: Int, shares: [Portion]) {
  proved require 0 <= at < portions.size and shares.size > 0
  proved require are_apart(portions) and are_apart(shares)
  proved require every share in shares { portions[at].span.encloses(share.span) }
  proved require every id: Int { awaits(shares, id) == portions[at].span.has(id) }
  claim are_apart(portions)
  claim every id: Int { awaits(portions, id) == awaits(old portions, id) }
  claim portions == (old portions).with_item_at(at, shares[0]) + shares[1..]

  portions[at] = shares[0]
  portions.extend(shares[1..])
}

// Stops blaming the node for the requests whose spans it has said that it lacks.
pub fn Search.excuse(edit self, node: Str, lacks: fn(Span) -> Bool) {
  claim identical(self, Search { ..old self, silences: @silences })

  @silences.retain(silence => silence.node != node or not lacks(silence.span))
}

pub fn Search.note_behind(edit self, node: Str, span: Span) {
  claim identical(self, Search { ..old self, behind: @behind })

  @behind.get_or_insert(node, Set()).add(span)
}

pub fn Search.accept(edit self, take reply: Part) {
  spec span = (old reply).span
  claim identical(self, Search {
    ..old self,
    ledger: @ledger,
    waiting: @waiting,
    silences: @silences,
  })

  claim @ledger.collection == old @ledger.collection and @ledger.unused == old @ledger.unused

  // No reply to a request is wasted, however late it is, and what was covered stays covered.
  claim every id: Int {
    covers(@ledger.parts, id)
      == (covers(old @ledger.parts, id) or (@requests.has(span) and span.has(id)))
  }

  claim every recipes: [Frozen<Recipe>] {
    if (old self).has_right_parts(recipes)
        and is_right((old reply).matches, span, recipes, @query) {
      @has_right_parts(recipes)
    }
  }

  answered = reply.span
  if not @requests.has(answered) { return }
  if @ledger.record(reply) {
    @waiting.retain(portion => not answered.encloses(portion.span))
    @silences.retain(silence => not answered.encloses(silence.span))
  }
}

pub fn Search.outcome(self) -> Outcome {
  claim result.answer.parts == @ledger.parts
  claim result.answer.is_complete() == @waiting.is_empty()
  claim every everything: [Hit] {
    if has_true_parts(@ledger, everything) {
      is_one_machines(result.answer, everything, @query.limit)
    }
  }

  prove if @waiting.size > 0 { awaits(@waiting, @waiting[0].span.start) }
  Outcome { answer: @ledger.answer(), silences: @silences.keys(), behind: @behind }
}

// Rules 1 to 3. If each reply is right, as `Shelf.reply` proves, then the answer is one machine's
// less the recipes that it names as missing, and a complete answer is all of one machine's.
pub proof fn answer_is_one_machines(search: Search, recipes: [Frozen<Recipe>]) {
  require has_distinct_ids(recipes), search.has_right_parts(recipes)
  require every recipe in recipes { search.ledger.needs(recipe.id) }

  claim if one_machine.all_matches(recipes, search.query) returns everything
      and search.outcome() returns outcome {
    is_one_machines(outcome.answer, everything, search.query.limit)
  }

  // One machine's list is the one that each part is right about, so the ledger's claim applies.
  prove if one_machine.all_matches(recipes, search.query) returns everything {
    ranks_all(everything, recipes, search.query) and has_true_parts(search.ledger, everything)
  }
}
