// The rules that a node follows for the searches that it coordinates.
import ./directory { Directory, Inventory }
import ./ledger { Part }
import ./piece { Query }
import ./protocol { Cluster, Effect, SearchId }
import ./search { Search }

// How many times its patience a coordinator goes on avoiding a node that was slow.
const slow_memory = 10

pub type Coordinator {
  cluster: Cluster,
  directory: Directory,
  searches: Map<SearchId, Search> = Map(),
  next_inquiry: Duration = 0s,
}

pub fn Coordinator.new(cluster: Cluster) -> Coordinator {
  Coordinator { cluster, directory: Directory(cluster.nodes) }
}

pub fn Coordinator.start(
  edit self,
  id: SearchId,
  query: Query,
  now: Duration,
  edit effects: List<Effect>,
) {
  deadline = now + @cluster.timing.deadline
  @searches[id] = Search(@cluster.collection, query, now, deadline)
  effects.push(:set_timer(deadline, :review_search(id)))
  @assign(id, 0, [], now, edit effects)
}

pub fn Coordinator.accept(edit self, id: SearchId, take part: Part, edit effects: List<Effect>) {
  edit search = @searches.get(id) else return  // It has already ended.
  search.accept(part)
  if search.waiting.is_empty() { @finish(id, edit effects) }
}

// Ends the search at its deadline, and until then finds substitutes for its overdue portions. The
// requests that they replace still count if they're answered.
pub fn Coordinator.review(edit self, id: SearchId, now: Duration, edit effects: List<Effect>) {
  search = @searches.get(id) else return
  if now >= search.deadline { return @finish(id, edit effects) }

  overdue = search.find_portions(portion => portion.due <= now)
  for (_, portion) in overdue {
    node = portion.asked else continue
    effects.push(:overdue(id, portion.span, node))
    @directory.mark_slow(node, now + @cluster.timing.patience * slow_memory)
  }

  for (at, portion) in overdue { @assign(id, at, portion.silent_nodes(), now, edit effects) }

  // There may be a better copy, whose announcement was lost.
  if not overdue.is_empty() { @inquire(now, edit effects) }
}

// Acts at once on a node's new inventory, if it has lost a portion that it was asked about, or has
// one that had no copy.
pub fn Coordinator.learn(
  edit self,
  node: Str,
  inventory: Inventory,
  now: Duration,
  edit effects: List<Effect>,
) {
  if not @directory.learn(node, inventory) { return }
  for id in @searches.keys() {
    search = @searches.get(id) else panic("assigning a portion ends no search")
    affected = search.find_portions(portion => match portion.asked {
      some(asked) =>
        asked == node and not inventory.pieces.any(piece => piece.encloses(portion.span))
      none => inventory.pieces.any(piece => piece.overlaps(portion.span))
    })

    for (at, portion) in affected { @assign(id, at, portion.tried, now, edit effects) }
  }
}

// Divides a waiting portion among the best copies that are known, and asks each about its share.
fn Coordinator.assign(
  edit self,
  id: SearchId,
  at: Int,
  tried: [Text],
  now: Duration,
  edit effects: List<Effect>,
) {
  edit search = @searches.get(id) else panic("only a running search has portions")
  offers = @directory.offers(search.waiting[at].span, tried, id, now)
  due = now + @cluster.timing.patience
  shares = search.divide(at, offers, tried, due)
  for share in shares {
    if share.asked is some(node) {
      effects.push(:send(node, :ask(id, share.span, search.query)))
    }
  }

  effects.push(:set_timer(due, :review_search(id)))
  if shares.any(share => share.asked is none) { @inquire(now, edit effects) }
}

// Asks every node what it holds, unless the replies to the last inquiry aren't due yet.
fn Coordinator.inquire(edit self, now: Duration, edit effects: List<Effect>) {
  if now < @next_inquiry { return }
  @next_inquiry = now + @cluster.timing.patience
  @cluster.broadcast(:what_do_you_hold, edit effects)
}

fn Coordinator.finish(edit self, id: SearchId, edit effects: List<Effect>) {
  search = @searches.swap_remove(id) else panic("a search ends only once")
  effects.push(:finish(id, search.outcome()))
}
