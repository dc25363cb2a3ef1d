// One search node. Every node both holds pieces and can coordinate a search.
import sorted { SortedMap }
import ./coordinator { Coordinator }
import ./journal { Journal, are_from }
import ./one_machine { is_right, revised }
import ./piece { Change, Query, Recipe }
import ./protocol { Cluster, Effect, Message, Order, Revision, Scope, SearchId, Timer }
import ./shelf { Shelf }
import ./span { Span }

pub type Event =
  | search(id: SearchId, query: Query, scope: Scope, began: Duration)
  | message(from: Text, message: Message)
  | order(Order)
  | keep(handoff: Int)  // Whoever ordered that move now wants the piece to stay here too.
  | timer(Timer)
  | restart

// A coordinator's request for the matches in a span.
data Question { from: Text, search: SearchId, span: Span, query: Query, revision: Revision }

pub type Node {
  cluster: Cluster,
  pub readonly shelf: Shelf,
  journal: Journal = Journal(),
  coordinator: Coordinator,
  // The questions that found it behind, by the revision that they need. A repeat is kept once, but
  // a node that takes a search over needs a reply of its own.
  pending_questions: SortedMap<Revision, Map<(Text, SearchId, Span), Question>> = SortedMap(),
}

pub fn Node.new(cluster: Cluster, take shelf: Shelf) -> Node {
  coordinator = Coordinator(cluster, shelf.node, shelf.inventory())
  Node { cluster, shelf, coordinator }
}

pub fn Node.handle(edit self, take event: Event, now: Duration) -> List<Effect> {
  // A recipe leaves a node only when its piece is dropped, or its move is confirmed.
  claim every recipe: Int {
    if (old @shelf).holds(recipe) and not @shelf.holds(recipe) {
      match old event {
        :order(:drop(piece)) => piece.has(recipe)
        :message(_, :received(handoff, _)) => (old @shelf).is_moving_out(handoff, recipe)
        else => false
      }
    }
  }

  // Its pieces stay true to the starting recipes, so long as those that it's sent are.
  claim every originals: [Frozen<Recipe>] {
    if (old @shelf).is_from(originals) and not @shelf.is_from(originals) {
      old event is :message(_, :transfer(_, piece)) and not piece.is_from(originals)
    }
  }

  // No order, transfer or restart touches the changes that it has.
  claim identical(@journal, old @journal)

  var effects = List<Effect>()
  version = @shelf.version
  match take event {
    :search(id, query, scope, began) =>
      @coordinator.start(id, query, scope, began, now, edit effects)
    :message(from, message) => @receive(from, message, now, edit effects)
    :timer(:review_search(id)) => @coordinator.review(id, now, edit effects)
    :timer(:review_handoff(id)) => @shelf.review(id, now, edit effects)
    :order(order) => @shelf.obey(order, now, edit effects) catch refusal {
      effects.push(:refuse(order, refusal))
    }
    :keep(handoff) => @shelf.keep(handoff)
    :restart => {
      // Its searches, its directory and its pending questions were only in memory.
      @coordinator = Coordinator(@cluster, @shelf.node, @shelf.inventory())
      @pending_questions.clear()
      @cluster.broadcast(:what_do_you_hold, edit effects)
      effects.push(:ask_catalog(@journal.revision()))
      @shelf.resume(now, edit effects)
    }
  }

  if @shelf.version != version {
    inventory = @shelf.inventory()
    @cluster.broadcast(:holding(inventory), edit effects)

    // Its own copy comes first, so it can't wait for its announcement, which may be slow.
    @coordinator.learn(@shelf.node, inventory, now, edit effects)
  }

  effects
}

// Takes changes from the catalog, which are numbered from `first`, and answers the questions that
// were waiting for them.
pub fn Node.catch_up(edit self, first: Revision, changes: [Change]) -> List<Effect> {
  claim identical(@shelf, old @shelf)
  claim every made: [Change] {
    if (old @journal).is_from(made) and are_from(first, changes, made) { @journal.is_from(made) }
  }

  @journal.record(first, changes)
  var effects = List<Effect>()
  while @pending_questions.first() is some(next) and next.key <= @journal.revision() {
    for _, question in next.value {
      if @shelf.can_answer(question.span) { effects.push(:send(question.from, @reply(question))) }
    }

    _ = @pending_questions.pop_first()
  }

  effects
}

fn Node.answer(edit self, question: Question, edit effects: List<Effect>) {
  reply = @reply(question)
  if reply is :behind(_, _) {
    edit waiting = @pending_questions.get_or_insert(question.revision, Map())
    waiting[(question.from, question.search, question.span)] = question
  }

  effects.push(:send(question.from, reply))
  if @journal.revision() < question.revision { effects.push(:ask_catalog(@journal.revision())) }
}

fn Node.reply(self, question: Question) -> Message {
  spec is_behind = any number in 0..question.revision { not @journal.has(number) }
  claim (result is :behind(_, _)) == (@shelf.can_answer(question.span) and is_behind)
  claim (result is :found(_, _)) == (@shelf.can_answer(question.span) and not is_behind)

  // Every change before the search counts and no later one does, however many the node has.
  claim every originals: [Frozen<Recipe>] {
    every made: [Change] {
      if @shelf.is_from(originals) and @journal.is_from(made) and result is :found(asker, part) {
        asker == question.search
          and part.span == question.span
          and is_right(
            part.matches,
            part.span,
            revised(originals, made[..question.revision]),
            question.query,
          )
      }
    }
  }

  Question { search, span, query, revision, .. } = question
  if revision <= @journal.revision() {
    @shelf.reply(search, span, query, @journal.history, revision)
  } else if @shelf.can_answer(span) {
    :behind(search, span)
  } else {
    :gone(search, span, @shelf.inventory())
  }
}

fn Node.receive(
  edit self,
  from: Str,
  take message: Message,
  now: Duration,
  edit effects: List<Effect>,
) {
  if message.in_reply_to() is some((search, span)) { @coordinator.note_reply(search, from, span) }
  match take message {
    :ask(search, span, query, revision) =>
      @answer(Question { from, search, span, query, revision }, edit effects)
    :found(search, part) => @coordinator.accept(search, part, now, edit effects)
    :gone(search, span, inventory) => {
      @coordinator.learn(from, inventory, now, edit effects)
      @coordinator.hear_gone(search, from, span, now, edit effects)
    }
    :behind(search, span) => @coordinator.hear_behind(search, from, span, now, edit effects)
    :holding(inventory) => @coordinator.learn(from, inventory, now, edit effects)
    :what_do_you_hold => effects.push(:send(from, :holding(@shelf.inventory())))
    :transfer(handoff, piece) => effects.push(:send(from, @shelf.receive(from, handoff, piece)))
    :received(handoff, _) => @shelf.confirm(handoff)
  }
}
