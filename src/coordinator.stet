// The rules that a node follows for the searches that it coordinates.
//
// A search begins as one portion, the whole collection, and portions are only ever divided. So any
// two requests of a search are either apart or one inside the other, and however late a reply
// comes, either the ledger can use all of it or it has nothing new.
import ./directory { Directory, Inventory }
import ./ledger { Ledger, Part }
import ./piece { Query }
import ./planner
import ./protocol { Cluster, Effect, Outcome, SearchId, Silence }
import ./span { Span }

// How many times its patience a coordinator goes on avoiding a node that was slow.
const slow_memory = 10

// A part of the collection that has no reply yet. Nobody is `asked` if no copy of it is known.
data Portion { span: Span, asked: Text?, due: Duration, tried: List<Text> }

type Search { query: Query, deadline: Duration, ledger: Ledger, waiting: List<Portion> = [] }

pub type Coordinator {
  cluster: Cluster,
  directory: Directory,
  searches: Map<SearchId, Search> = Map(),
  next_inquiry: Duration = 0s,
}

pub fn Coordinator.new(cluster: Cluster) -> Coordinator {
  Coordinator { cluster, directory: Directory(cluster.nodes) }
}

pub fn Coordinator.start(
  edit self,
  id: SearchId,
  query: Query,
  now: Duration,
  edit effects: List<Effect>,
) {
  deadline = now + @cluster.timing.deadline
  @searches[id] = Search { query, deadline, ledger: Ledger(@cluster.collection, query.limit) }
  effects.push(:set_timer(deadline, :review_search(id)))
  @assign(id, @cluster.collection, [], now, edit effects)
}

pub fn Coordinator.accept(edit self, id: SearchId, take part: Part, edit effects: List<Effect>) {
  edit search = @searches.get(id) else return  // It has already ended.
  span = part.span
  if not search.ledger.record(part) { return }
  search.waiting.retain(portion => not span.encloses(portion.span))
  if search.waiting.is_empty() { @finish(id, edit effects) }
}

// Ends the search at its deadline, and until then finds substitutes for its overdue portions. The
// requests that they replace still count if they're answered.
pub fn Coordinator.review(edit self, id: SearchId, now: Duration, edit effects: List<Effect>) {
  edit search = @searches.get(id) else return
  if now >= search.deadline { return @finish(id, edit effects) }

  var overdue = search.withdraw(portion => portion.due <= now)
  for edit portion in overdue {
    node = portion.asked else continue
    effects.push(:overdue(id, portion.span, node))
    @directory.mark_slow(node, now + @cluster.timing.patience * slow_memory)
    portion.tried.push(node)
  }

  for portion in overdue { @assign(id, portion.span, portion.tried, now, edit effects) }

  // There may be a better copy, whose announcement was lost.
  if not overdue.is_empty() { @inquire(now, edit effects) }
}

// Acts at once on a node's new inventory, if it has lost a portion that it was asked about, or has
// one that had no copy.
pub fn Coordinator.learn(
  edit self,
  node: Str,
  inventory: Inventory,
  now: Duration,
  edit effects: List<Effect>,
) {
  if not @directory.learn(node, inventory) { return }
  for id in @searches.keys() {
    edit search = @searches.get(id) else panic("assigning a portion ends no search")
    affected = search.withdraw(portion => match portion.asked {
      some(asked) =>
        asked == node and not inventory.pieces.any(piece => piece.encloses(portion.span))
      none => inventory.pieces.any(piece => piece.overlaps(portion.span))
    })

    for portion in affected { @assign(id, portion.span, portion.tried, now, edit effects) }
  }
}

// Divides a span among the best copies that are known, and asks each about its share.
fn Coordinator.assign(
  edit self,
  id: SearchId,
  span: Span,
  tried: [Text],
  now: Duration,
  edit effects: List<Effect>,
) {
  steps = planner.plan(span, @directory.offers(span, tried, id, now))
  due = now + @cluster.timing.patience
  edit search = @searches.get(id) else panic("only a running search has portions")
  for step in steps {
    asked = step.offer.map(offer => offer.node)
    if asked is some(node) { effects.push(:send(node, :ask(id, step.span, search.query))) }
    search.waiting.push(Portion { span: step.span, asked, due, tried: copy tried })
  }

  effects.push(:set_timer(due, :review_search(id)))
  if steps.any(step => step.offer is none) { @inquire(now, edit effects) }
}

// Asks every node what it holds, unless the replies to the last inquiry aren't due yet.
fn Coordinator.inquire(edit self, now: Duration, edit effects: List<Effect>) {
  if now < @next_inquiry { return }
  @next_inquiry = now + @cluster.timing.patience
  @cluster.broadcast(:what_do_you_hold, edit effects)
}

fn Coordinator.finish(edit self, id: SearchId, edit effects: List<Effect>) {
  search = @searches.swap_remove(id) else panic("a search ends only once")
  var silences = List<Silence>()
  for portion in search.waiting {
    for node in portion.tried { silences.push(Silence { span: portion.span, node }) }
    if portion.asked is some(node) { silences.push(Silence { span: portion.span, node }) }
  }

  effects.push(:finish(id, Outcome { answer: search.ledger.answer(), silences }))
}

// Removes and returns the waiting portions that pass the test.
fn Search.withdraw(edit self, test: fn(Portion) -> Bool) -> List<Portion> {
  withdrawn = @waiting.filter(test)
  @waiting.retain(portion => not test(portion))
  withdrawn
}
