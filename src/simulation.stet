// Runs a scenario's nodes on the simulated network, one event at a time. The same scenario and seed
// always give the same run.
import random
import ./catalog { Catalog, Rejection }
import ./lineup { Lineup }
import ./network { Network }
import ./node { Event, Node }
import ./piece { Change, Piece, Query }
import ./protocol { Effect, Mail, Message, Order, Outcome, Refusal, Scope, SearchId, Wait }
import ./rebalancer { Rebalancer }
import ./scenario { Action, Scenario }
import ./shelf { Shelf }
import ./span { Span }

pub data Request { id: SearchId, at: Duration, via: Lineup, query: Query, scope: Scope }

// What someone watching the run would see.
pub type Observation =
  | acted(Action)
  | delivered(from: Text, to: Text, message: Message)
  | lost(from: Text, to: Text, message: Message)
  | mail_delivered(node: Text, mail: Mail)
  | mail_lost(node: Text, mail: Mail)
  | overdue(search: SearchId, span: Span, node: Text)
  | refused(node: Text, order: Order, refusal: Refusal)
  | rejected(Change, Rejection)
  | gave_up(node: Text, span: Span, to: Text)
  | kept(node: Text, piece: Span)  // The rebalancer turned its move into a copy.
  | taken_over(search: SearchId, node: Text)
  | answered(Request, Outcome)
  | abandoned(Request)  // Each of its nodes was down, or went down.

type Happening =
  | action(Action)
  | event(node: Text, event: Event)
  | mail(node: Text, mail: Mail)
  | rebalance(interval: Wait, until: Duration)

data Scheduled { at: Duration, is_timer: Bool, order: Int, happening: Happening }

// Things that are due at the same time happen in the order in which they were scheduled, except
// that timers go last. So a reply that arrives just as its time runs out is in time.
fn is_sooner(a: Scheduled, b: Scheduled) -> Bool {
  (a.at, a.is_timer, a.order) < (b.at, b.is_timer, b.order)
}

pub type Simulation {
  pub readonly now: Duration = 0s,
  pub readonly nodes: Map<Text, Node>,
  pub readonly catalog: Catalog,
  down: Set<Text> = Set(),
  network: Network,
  rebalancer: Rebalancer,
  agenda: Heap<Scheduled> = Heap(),
  next_order: Int = 0,
  running: Map<SearchId, Request> = Map(),
  next_search: SearchId = 1,
  observations: List<Observation> = [],
}

// Every node starts out knowing where all the pieces are.
pub fn Simulation.new(scenario: Scenario, seed: Int) -> Simulation {
  claim every _, node in result.nodes { node.shelf.is_from(scenario.recipes) }

  var pieces = Map<Span, Frozen<Piece>>(), shelves = Map<Text, Shelf>()
  for name, spans in scenario.layout {
    invariant every _, piece in pieces { piece.is_from(scenario.recipes) }
    invariant every _, shelf in shelves { shelf.is_from(scenario.recipes) }

    var held = List<Frozen<Piece>>()
    for span in spans {
      invariant every piece in held { piece.is_from(scenario.recipes) }

      held.push(pieces.get_or_insert_by(span, () => Frozen.of(Piece(span, scenario.recipes))))
    }

    shelves[name] = Shelf(name, held, scenario.cluster.timing.patience)
  }

  var nodes = Map<Text, Node>()
  for name, shelf in shelves {
    var node = Node(scenario.cluster, shelf)
    for peer, theirs in shelves {
      invariant node.shelf.is_from(scenario.recipes)

      _ = node.handle(:message(peer, :holding(theirs.inventory())), 0s)
    }

    nodes[name] = node
  }

  rebalancer = Rebalancer(scenario.cluster, nodes, random.stream(seed, 1))
  var simulation = Simulation {
    nodes,
    catalog: Catalog(scenario),
    rebalancer,
    network: Network(scenario.conditions, random.stream(seed, 0), random.stream(seed, 2)),
  }

  for cue in scenario.script { simulation.schedule(cue.at, :action(cue.action)) }
  simulation
}

// Moves on to the next event, and returns what came of it, or none if the run is over.
pub fn Simulation.step(edit self) -> List<Observation>? {
  next = try @agenda.pop((a, b) => is_sooner(a, b))
  @now = next.at
  match take next.happening {
    :action(action) => @act(action)
    :event(node, event) => @deliver(node, event)
    :mail(node, mail) => @deliver_mail(node, mail)
    :rebalance(interval, until) => @wake_rebalancer(interval, until)
  }

  replace(edit @observations, [])
}

fn Simulation.schedule(edit self, at: Duration, take happening: Happening) {
  is_timer = happening is :event(_, :timer(_))
  @agenda.push(Scheduled { at, is_timer, order: @next_order, happening }, (a, b) => is_sooner(a, b))
  @next_order += 1
}

fn Simulation.act(edit self, action: Action) {
  @observations.push(:acted(action))
  match action {
    :search(via, query) => @start_search(via, query)
    :order(node, order) if @down.has(node) => @observations.push(:refused(node, order, :down))
    :order(node, order) => @deliver(node, :order(order))
    :rebalance(interval, until) => @wake_rebalancer(interval, until)
    :slow(node, delay) => @network.slow(node, delay)
    :crash(node) => @crash(node)
    :restart(node) => {
      @crash(node)  // It may have been up.
      @down.swap_remove(node)
      @deliver(node, :restart)
    }
    :cut(a, b) => @network.cut(a, b)
    :mend(a, b) => @network.mend(a, b)
    :change(change) => @make_change(change)
    :lag(node, delay) => @network.lag(node, delay)
  }
}

fn Simulation.make_change(edit self, change: Change) {
  number = @catalog.changes.size
  @catalog.make(change) catch rejection { return @observations.push(:rejected(change, rejection)) }
  for node in @nodes.keys() { @send_mail(node, :changes(number, number + 1)) }
}

fn Simulation.send_mail(edit self, node: Str, mail: Mail) {
  delays = match mail {
    :lacking(_) => @network.delays_to_catalog(node)
    :changes(_, _) => @network.delays_from_catalog(node)
  }

  if delays.is_empty() { @observations.push(:mail_lost(node, mail)) }
  for delay in delays { @schedule(@now + delay, :mail(node, mail)) }
}

fn Simulation.deliver_mail(edit self, name: Str, mail: Mail) {
  if mail is :changes(_, _) and @down.has(name) {
    return @observations.push(:mail_lost(name, mail))
  }

  @observations.push(:mail_delivered(name, mail))
  match mail {
    :lacking(since) => if since < @catalog.changes.size {
      @send_mail(name, :changes(since, @catalog.changes.size))
    }
    :changes(first, end) => {
      effects = @node(name).catch_up(first, @catalog.changes[first..end])
      for effect in take effects { @apply(name, effect) }
    }
  }
}

fn Simulation.start_search(edit self, via: Set<Text>, query: Query) {
  request = Request { id: @next_search, at: @now, via: Lineup(via), query, scope: @catalog.scope() }
  @next_search += 1
  @hand_to_next(request)
}

// Has the search's next node that's up start on it. Its moment and its deadline stay as they were.
fn Simulation.hand_to_next(edit self, take request: Request) {
  node = request.via.advance(@down, @now) else return @observations.push(:abandoned(request))
  if not request.via.takeovers.is_empty() { @observations.push(:taken_over(request.id, node)) }
  @running[request.id] = request
  @deliver(node, :search(request.id, request.query, request.scope, request.at))
}

// Gives the rebalancer a turn, and schedules its next.
fn Simulation.wake_rebalancer(edit self, interval: Wait, until: Duration) {
  if @now >= until { return }
  @schedule(@now + interval, :rebalance(interval, until))
  if @rebalancer.next_order(@nodes, @down) is some((node, order)) { @act(:order(node, order)) }
}

fn Simulation.node(self, name: Str) -> edit Node {
  @nodes.get(name) else panic("a scenario names only its own nodes")
}

fn Simulation.crash(edit self, node: Str) {
  @down.add(node)
  stranded = @running.filter((_, request) => request.via.is_with(node)).values()
  @running.retain((_, request) => not request.via.is_with(node))
  for request in take stranded { @hand_to_next(request) }
}

// A node that's down misses its messages and its timers.
fn Simulation.deliver(edit self, name: Str, take event: Event) {
  is_down = @down.has(name)
  if event is :message(from, message) {
    @observations.push(
      if is_down { :lost(from, name, message) } else { :delivered(from, name, message) }
    )
  }

  if is_down { return }
  if event is :message(_, :received(handoff, piece))
      and @rebalancer.review_move(name, handoff, piece, @nodes) == :keep {
    @observations.push(:kept(name, piece))
    @deliver(name, :keep(handoff))
  }

  effects = @node(name).handle(event, @now)
  for effect in take effects { @apply(name, effect) }
}

fn Simulation.apply(edit self, node: Str, take effect: Effect) {
  match take effect {
    :send(to, message) => {
      delays = @network.delays(node, to)
      if delays.is_empty() { @observations.push(:lost(node, to, message)) }
      for delay in delays { @schedule(@now + delay, :event(to, :message(node, message))) }
    }
    :ask_catalog(since) => @send_mail(node, :lacking(since))
    :set_timer(at, timer) => @schedule(at, :event(node, :timer(timer)))
    :overdue(search, span, late) => @observations.push(:overdue(search, span, late))
    :refuse(order, refusal) => @observations.push(:refused(node, order, refusal))
    :give_up(span, to) => @observations.push(:gave_up(node, span, to))
    :finish(search, outcome) => {
      request = @running.swap_remove(search) else panic("a search ends only once")
      @observations.push(:answered(request, outcome))
    }
  }
}
