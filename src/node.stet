// One search node. Every node both holds pieces and can coordinate a search.
import ./coordinator { Coordinator }
import ./piece { Query, Recipe }
import ./protocol { Cluster, Effect, Message, Order, Scope, SearchId, Timer }
import ./shelf { Shelf }

pub type Event =
  | search(SearchId, Query, Scope)
  | message(from: Text, message: Message)
  | order(Order)
  | keep(handoff: Int)  // Whoever ordered that move now wants the piece to stay here too.
  | timer(Timer)
  | restart

pub type Node { cluster: Cluster, pub readonly shelf: Shelf, coordinator: Coordinator }

pub fn Node.new(cluster: Cluster, take shelf: Shelf) -> Node {
  coordinator = Coordinator(cluster, shelf.node, shelf.inventory())
  Node { cluster, shelf, coordinator }
}

pub fn Node.handle(edit self, take event: Event, now: Duration) -> List<Effect> {
  // A recipe leaves a node only when its piece is dropped, or its move is confirmed.
  claim every recipe: Int {
    if (old @shelf).holds(recipe) and not @shelf.holds(recipe) {
      match old event {
        :order(:drop(piece)) => piece.has(recipe)
        :message(_, :received(handoff, _)) => (old @shelf).is_moving_out(handoff, recipe)
        else => false
      }
    }
  }

  // Its pieces stay true to the catalog, so long as those that it's sent are.
  claim every catalog: [Frozen<Recipe>] {
    if (old @shelf).is_from(catalog) and not @shelf.is_from(catalog) {
      old event is :message(_, :transfer(_, piece)) and not piece.is_from(catalog)
    }
  }

  var effects = List<Effect>()
  version = @shelf.version
  match take event {
    :search(id, query, scope) => @coordinator.start(id, query, scope, now, edit effects)
    :message(from, message) => @receive(from, message, now, edit effects)
    :timer(:review_search(id)) => @coordinator.review(id, now, edit effects)
    :timer(:review_handoff(id)) => @shelf.review(id, now, edit effects)
    :order(order) => @shelf.obey(order, now, edit effects) catch refusal {
      effects.push(:refuse(order, refusal))
    }
    :keep(handoff) => @shelf.keep(handoff)
    :restart => {
      // Its searches and its directory were only in memory.
      @coordinator = Coordinator(@cluster, @shelf.node, @shelf.inventory())
      @cluster.broadcast(:what_do_you_hold, edit effects)
      @shelf.resume(now, edit effects)
    }
  }

  if @shelf.version != version {
    inventory = @shelf.inventory()
    @cluster.broadcast(:holding(inventory), edit effects)

    // Its own copy comes first, so it can't wait for its announcement, which may be slow.
    @coordinator.learn(@shelf.node, inventory, now, edit effects)
  }

  effects
}

fn Node.receive(
  edit self,
  from: Str,
  take message: Message,
  now: Duration,
  edit effects: List<Effect>,
) {
  match take message {
    :ask(search, span, query) => effects.push(:send(from, @shelf.reply(search, span, query)))
    :found(search, part) => @coordinator.accept(search, part, edit effects)
    :gone(search, span, inventory) => {
      @coordinator.learn(from, inventory, now, edit effects)
      @coordinator.hear_gone(search, from, span, now, edit effects)
    }
    :holding(inventory) => @coordinator.learn(from, inventory, now, edit effects)
    :what_do_you_hold => effects.push(:send(from, :holding(@shelf.inventory())))
    :transfer(handoff, piece) => effects.push(:send(from, @shelf.receive(from, handoff, piece)))
    :received(handoff, _) => @shelf.confirm(handoff)
  }
}
