// The rules that a node follows for the searches that it coordinates. Each handler says what
// has happened, and substitution.stet, lateness.stet and inquiries.stet decide what comes of it.
import ./directory { Directory, Inventory }
import ./inquiries { Inquiries }
import ./lateness { Lateness }
import ./ledger { Part, covers }
import ./piece { Query }
import ./planner
import ./portion { Portion }
import ./protocol { Cluster, Effect, Scope, SearchId }
import ./search { Search }
import ./span { Span }
import ./substitution { Cause }

pub type Coordinator {
  cluster: Cluster,
  directory: Directory,
  searches: Map<SearchId, Search> = Map(),
  lateness: Lateness,
  inquiries: Inquiries = Inquiries(),
}
  // A search that has all of its replies doesn't linger.
  claim every _, search in @searches { not search.waiting.is_empty() }

// At first it knows only what its own node holds.
pub fn Coordinator.new(cluster: Cluster, home: Str, inventory: Inventory) -> Coordinator {
  var directory = Directory(cluster.nodes, home)
  _ = directory.learn(home, inventory)
  Coordinator { cluster, directory, lateness: Lateness(cluster.timing.patience) }
}

// The search `began` earlier than now if this node is taking it over.
pub fn Coordinator.start(
  edit self,
  id: SearchId,
  query: Query,
  scope: Scope,
  began: Duration,
  now: Duration,
  edit effects: List<Effect>,
) {
  // It searches the whole collection, for what was asked, as it stood when the search began.
  claim @searches.get(id) is some(search)
    and search.ledger.collection == scope.collection
    and search.ledger.unused == scope.unused
    and identical(search.query, query)
    and search.revision == scope.revision

  claim @searches.get(id) is some(search)
    and search.deadline == began + @cluster.timing.deadline
    and effects.any(
      effect => effect is :set_timer(at, :review_search(timed))
        and at == search.deadline
        and timed == id
    )

  deadline = began + @cluster.timing.deadline
  @searches[id] = Search(scope, query, now, deadline)
  @inquiries.note_start(id)
  effects.push(:set_timer(deadline, :review_search(id)))
  @find_copies(id, :due, now, edit effects)
}

// Takes note of a reply of any kind, before it's handled.
pub fn Coordinator.note_reply(edit self, id: SearchId, node: Str, span: Span) {
  @lateness.note_reply(id, node, span)
}

// Takes a node's matches, and ends the search if they complete its answer.
pub fn Coordinator.accept(
  edit self,
  id: SearchId,
  take part: Part,
  now: Duration,
  edit effects: List<Effect>,
) {
  spec span = (old part).span

  // The reply to any request counts, and only a complete answer ends a search early.
  claim if (old @searches).get(id) is some(was) {
    match @searches.get(id) {
      some(search) => not was.requests.has(span)
        or every recipe in span.start..span.end { covers(search.ledger.parts, recipe) }
      none => effects.last() is some(:finish(ended, outcome))
        and ended == id
        and outcome.answer.is_complete()
    }
  }

  edit search = @searches.get(id) else return  // It has already ended.
  @lateness.note_covered(id, search.waiting, part, now)
  search.accept(part)
  if search.waiting.is_empty() { finish(edit @searches, edit @inquiries, id, edit effects) }
}

// Ends the search at its deadline, and until then finds substitutes for its overdue portions. The
// requests that they replace still count if they're answered.
pub fn Coordinator.review(edit self, id: SearchId, now: Duration, edit effects: List<Effect>) {
  claim if (old @searches).get(id) is some(search) {
    if now < search.deadline {
      @searches.has(id)
    } else {
      not @searches.has(id)
        and effects.last() is some(:finish(ended, outcome))
        and ended == id
        and outcome.answer.parts == search.ledger.parts
    }
  }

  // Only a portion that's overdue is asked for again.
  claim before Search.divide(search, at, _, _, _, _) { search.waiting[at].due <= now }

  search: read Search? = @searches.get(id)
  overdue = if search is some(running) { Cause.due.portions(running, now) } else { [] }
  is_over = if search is some(running) { now >= running.deadline } else { true }
  @lateness.judge(id, overdue, is_over, now, edit effects)
  if search is none { return }  // It has already ended.
  if is_over {
    return finish(edit @searches, edit @inquiries, id, edit effects)
  }

  @assign_all(id, overdue, :due, now, edit effects)
  if not overdue.is_empty() { @inquiries.ask_if_due(:overdue, @cluster, now, edit effects) }
}

// Acts at once on a node's new inventory, if it has lost a portion that it was asked about, has one
// that had no copy, or has a new copy of one that's waiting on a node that's behind.
pub fn Coordinator.learn(
  edit self,
  node: Str,
  inventory: Inventory,
  now: Duration,
  edit effects: List<Effect>,
) {
  // A portion is asked for again only if its node no longer has it, or nobody had been asked, or
  // its node is behind. In that case only this node is asked, and the rest goes on waiting.
  claim before Search.divide(search, at, offers, _, _, cause) {
    match search.waiting[at].asked() {
      some(asked) if asked == node => every piece in inventory.pieces {
        not piece.encloses(search.waiting[at].span)
      }
      some(asked) => search.behind.has(asked)
        and not search.behind.has(node)
        and cause is :new_copies(_, _)
        and every offer in offers { offer.node == node }
      none => true
    }
  }

  earlier = @directory.learn(node, inventory) else return
  for id in @searches.keys() {
    @use_new_copies(id, node, earlier, inventory.pieces, now, edit effects)
    edit search = @searches.get(id) else panic("assigning a portion ends no search")
    search.excuse(node, span => not inventory.can_answer(span))
    @find_copies(id, :holding(node, inventory), now, edit effects)
  }
}

// Asks the node for what its new pieces have of the portions that are waiting on a node that's
// behind, unless it's behind too. Its `earlier` pieces wait their turn.
fn Coordinator.use_new_copies(
  edit self,
  id: SearchId,
  node: Str,
  earlier: [Span],
  pieces: [Span],
  now: Duration,
  edit effects: List<Effect>,
) {
  search = @searches.get(id) else panic("assigning a portion ends no search")
  if search.behind.is_empty() or search.behind.has(node) { return }
  known = Set.of(earlier)
  fresh = pieces.filter(piece => not known.has(piece))
  @find_copies(id, :new_copies(node, fresh), now, edit effects)
}

// Asks again for a span that the node has turned away, if the search is still waiting for it there.
// The reply's inventory isn't enough to go by, since a newer one may have overtaken it.
pub fn Coordinator.hear_gone(
  edit self,
  id: SearchId,
  node: Str,
  span: Span,
  now: Duration,
  edit effects: List<Effect>,
) {
  // Only what was turned away is asked for again.
  claim before Search.divide(search, at, _, _, _, _) {
    search.waiting[at].asked() == node
      and span.encloses(search.waiting[at].span)
      and (search.waiting[at].span == span or not search.requests.has(search.waiting[at].span))
  }

  edit search = @searches.get(id) else return
  search.excuse(node, asked => asked == span)
  @find_copies(id, :gone(node, span), now, edit effects)
}

// Looks for substitutes at once, for whatever of the span the search was awaiting from that node.
pub fn Coordinator.hear_behind(
  edit self,
  id: SearchId,
  node: Str,
  span: Span,
  now: Duration,
  edit effects: List<Effect>,
) {
  // Only what the node is behind with is asked for again, and not from any node that has said so.
  claim before Search.divide(search, at, offers, _, _, _) {
    span.encloses(search.waiting[at].span)
      and search.waiting[at].asked() == node
      and search.behind.has(node)
      and every offer in offers { not search.behind.has(offer.node) }
  }

  edit search = @searches.get(id) else return
  search.note_behind(node, span)
  @find_copies(id, :behind(node, span), now, edit effects)
}

// Asks for each of the search's portions that the cause affects.
fn Coordinator.find_copies(
  edit self,
  id: SearchId,
  cause: Cause,
  now: Duration,
  edit effects: List<Effect>,
) {
  search = @searches.get(id) else panic("only a running search has portions")
  @assign_all(id, cause.portions(search, now), cause, now, edit effects)
}

// The same, for portions that have already been found, since that reads every waiting one.
fn Coordinator.assign_all(
  edit self,
  id: SearchId,
  affected: [(Int, Portion)],
  cause: Cause,
  now: Duration,
  edit effects: List<Effect>,
) {
  proved require @searches.get(id) is some(running) and running.still_has(affected)

  spec was = @searches[id]
  for done, (at, _) in affected {
    invariant @searches.get(id) is some(current) and current.still_has(affected[done..])
    invariant identical(@searches[id].behind, was.behind)
    invariant every i in done..affected.size {
      was.requests.has(affected[i].1.span) or not @searches[id].requests.has(affected[i].1.span)
    }

    prove every i in done + 1..affected.size {
      not affected[done].1.span.overlaps(affected[i].1.span)
    }

    plan = @assign(id, at, cause, now, edit effects)
    if cause.finds_no_copy(plan) {
      @inquiries.ask_if_due(:no_copy(id), @cluster, now, edit effects)
    }
  }
}

// Divides a waiting portion among the best copies that the cause allows, and asks each about its
// share. Returns the plan.
fn Coordinator.assign(
  edit self,
  id: SearchId,
  at: Int,
  cause: Cause,
  now: Duration,
  edit effects: List<Effect>,
) -> List<planner.Step> {
  spec was = (old @searches)[id]
  proved require @searches.get(id) is some(running) and 0 <= at < running.waiting.size

  // It asks about nothing outside the portion, and the search will take each reply.
  claim @searches.has(id)
  claim every i in old effects.size..effects.size {
    asks_only_about(effects[i], was.waiting[at].span, id, @searches[id])
  }

  // The other portions are left alone.
  claim every request in @searches[id].requests {
    was.requests.has(request) or was.waiting[at].span.encloses(request)
  }

  claim @searches[id].deadline == was.deadline and @searches[id].revision == was.revision
  claim identical(@searches[id].query, was.query) and identical(@searches[id].ledger, was.ledger)
  claim identical(@searches[id].behind, was.behind)
  claim every other, portion in was.waiting {
    other == at or @searches[id].waiting.get(other) == portion
  }

  edit search = @searches.get(id) else panic("only a running search has portions")
  tried = cause.tried(search.waiting[at])
  var offers = @directory.offers(
    search.waiting[at].span,
    tried,
    id,
    node => @lateness.is_avoided(node, now),
    node => search.behind.has(node),
  )
  cause.narrow(edit offers, search)

  due = now + @cluster.timing.patience
  steps = search.divide(at, offers, tried, due, cause)
  for step in steps {
    if step.offer is some(offer) {
      effects.push(:send(offer.node, :ask(id, step.span, search.query, search.revision)))
    }
  }

  effects.push(:set_timer(due, :review_search(id)))
  steps
}

spec fn asks_only_about(effect: Effect, portion: Span, id: SearchId, search: Search) -> Bool {
  :send(_, :ask(asker, span, query, revision)) = effect else return true
  asker == id
    and identical(query, search.query)
    and revision == search.revision
    and portion.encloses(span)
    and search.requests.has(span)
}

fn finish(
  edit searches: Map<SearchId, Search>,
  edit inquiries: Inquiries,
  id: SearchId,
  edit effects: List<Effect>,
) {
  search = searches.swap_remove(id) else panic("a search ends only once")
  inquiries.note_end(id)
  effects.push(:finish(id, search.outcome()))
}
