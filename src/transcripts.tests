// Plays one search against peers whose pieces keep changing, and whose messages are lost, repeated
// and reordered. The storms check answers, and these tests check whom the coordinator asks. It's
// called `front`, and is one of the peers itself.
import random { Rng }
import ./directory { Inventory }
import ./ledger { Part }
import ./node { Event, Node }
import ./piece { Matches, Piece }
import ./protocol { Cluster, Effect, Message, Scope, Timing }
import ./samples { ids, query_for }
import ./shelf { Shelf }
import ./span { Span }

const peers: List<Text> = ["a", "b", "c", "front"]
const last_id = 3

// An event at the coordinator, what it did, and the newest inventories that it had been sent, along
// with what it really held.
data Entry { event: Event, effects: List<Effect>, known: Map<Text, Inventory> }

type Letter = to_peer(Text, Message) | from_peer(Text, Message)

type Stage {
  front: Node,
  lagging: List<Text>,  // These peers say that they're behind.
  now: Duration = 0s,
  held: Map<Text, Inventory> = Map(),
  known: Map<Text, Inventory> = Map(),
  wire: List<Letter> = [],
  transcript: List<Entry> = [],
}

fn transcript_of(seed: Int, lagging: List<Text> = []) -> List<Entry> {
  cluster = Cluster { nodes: peers, collection: ids(1, last_id), timing: Timing {} }
  var stage = Stage { front: Node(cluster, Shelf("front", [], 100ms)), lagging }
  var rng = random.new(seed)
  for peer in peers { stage.reshelve(peer, edit rng) }
  stage.transcript.clear()  // It begins with the search.
  stage.tell_front(:search(0, query_for(["egg"], 3), Scope { collection: cluster.collection }, 0s))
  while stage.now < cluster.timing.deadline {
    match rng.below(12) {
      0 | 1 => {
        stage.now += 50ms
        stage.tell_front(:timer(:review_search(0)))
      }
      2 => stage.reshelve(peers[rng.below(peers.size)], edit rng)
      else => stage.carry_a_letter(edit rng)
    }
  }

  stage.transcript
}

fn Stage.reshelve(edit self, peer: Str, edit rng: Rng) {
  pieces = List.filled_by(rng.below(3), _ => {
    first = rng.between(1, last_id)
    ids(first, rng.between(first, last_id))
  })

  if peer == "front" { return @reshelve_front(pieces) }
  inventory = Inventory { version: (@held.get(peer)?.version else 0) + 1, pieces }
  @held[peer] = inventory
  @wire.push(:from_peer(peer, :holding(inventory)))
}

fn Stage.reshelve_front(edit self, pieces: [Span]) {
  for piece in @front.shelf.inventory().pieces { @tell_front(:order(:drop(piece))) }
  for piece in pieces {
    @tell_front(:message("a", :transfer(@transcript.size, Frozen.of(Piece(piece, [])))))
  }
}

fn Stage.carry_a_letter(edit self, edit rng: Rng) {
  if @wire.is_empty() { return }
  at = rng.below(@wire.size)
  letter = if rng.chance(0.1) { copy @wire[at] } else { @wire.remove(at) }
  match letter {
    _ if rng.chance(0.1) => {}
    // Most matches are lost, so that the search goes on for long.
    :from_peer(_, :found(_, _)) if rng.chance(0.9) => {}
    :from_peer(peer, message) => @tell_front(:message(peer, message))
    :to_peer(peer, message) => @wire.push(:from_peer(peer, @reply(peer, message)))
  }
}

fn Stage.reply(self, peer: Str, message: Message) -> Message {
  inventory = @held.get(peer) else @front.shelf.inventory()
  :ask(search, span, _, _) = message else return :holding(inventory)
  piece = inventory.pieces.first_where(piece => piece.encloses(span))
    else return :gone(search, span, inventory)
  if @lagging.has(peer) { return :behind(search, span) }
  :found(search, Part { span, node: peer, piece, matches: Matches { count: 0, best: [] } })
}

fn Stage.tell_front(edit self, event: Event) {
  if event is :message(peer, :holding(inventory) | :gone(_, _, inventory))
      and inventory.version > (@known.get(peer)?.version else 0) {
    @known[peer] = inventory
  }

  effects = @front.handle(event, @now)
  @known["front"] = @front.shelf.inventory()
  for effect in effects {
    :send(peer, message) = effect else continue
    if message is :ask(_, _, _, _) | :what_do_you_hold { @wire.push(:to_peer(peer, message)) }
    if message is :holding(_) and peer == "front" { @wire.push(:from_peer(peer, message)) }
  }

  @transcript.push(Entry { event, effects, known: @known })
}

fn Entry.known_copies(self, id: Int) -> List<Text> {
  @known
    .filter((_, inventory) => inventory.pieces.any(piece => piece.has(id)))
    .map((peer, _) => peer)
}

test "a copy that was late with a recipe isn't asked again until every other has been" (seed: Int) {
  transcript = transcript_of(seed)
  for id in 1..=last_id {
    // For each peer that has been late, who has been asked since the last time.
    var asked_since = Map<Text, Set<Text>>()
    for entry in transcript {
      for effect in entry.effects {
        if effect is :overdue(_, span, peer) and span.has(id) { asked_since[peer] = Set() }
        :send(peer, :ask(_, span, _, _)) = effect else continue
        if not span.has(id) { continue }
        if asked_since.get(peer) is some(others) {
          expect entry.known_copies(id).all(other => other == peer or others.has(other))
        }

        for late in asked_since.keys() { asked_since.get_or_insert(late, Set()).add(peer) }
      }
    }
  }
}

test "of the copies that lateness ranks best, the coordinator asks its own" (seed: Int) {
  transcript = transcript_of(seed)
  for id in 1..=last_id {
    // A peer that was late with the recipe ranks by when that was, behind one that was only late
    // with something else. The search is too short for either to be forgotten.
    var ranks = Map<Text, Int>(), next_rank = 2
    for entry in transcript {
      for effect in entry.effects {
        if effect is :overdue(_, span, peer) {
          ranks[peer] = if span.has(id) { next_rank } else { ranks.get(peer) else 1 }
          next_rank += 1
        }

        :send(peer, :ask(_, span, _, _)) = effect else continue
        if not span.has(id) { continue }
        copies = entry.known_copies(id)
        best = copies.filter(
          node => copies.all(other => (ranks.get(node) else 0) <= (ranks.get(other) else 0))
        )
        expect best.has(peer) and best.has("front") == (peer == "front")
      }
    }
  }
}

test "while a copy of a recipe is known, a search has a request out for it" (seed: Int) {
  transcript = transcript_of(seed)
  for id in 1..=last_id {
    // The latest request about the recipe, unless it has been turned away.
    var request: (Text, Span)? = none
    for entry in transcript {
      if entry.effects.any(effect => effect is :finish(_, _)) { break }
      if entry.event is :message(_, :found(_, part)) and part.span.has(id) { break }
      if entry.event is :message(peer, :gone(_, span, _)) and request == (peer, span) {
        request = none
      }

      for effect in entry.effects {
        if effect is :send(peer, :ask(_, span, _, _)) and span.has(id) { request = (peer, span) }
      }

      expect request is not none or entry.known_copies(id).is_empty()
    }
  }
}

test "a gap blames those who left a request about it unanswered, and nobody else" (seed: Int) {
  // A request is `ignored` if its peer hasn't even announced that it lacks the span.
  var unanswered = List<(Text, Span)>(), ignored = List<(Text, Span)>()
  for entry in transcript_of(seed) {
    if entry.event is :message(peer, :gone(_, span, _)) {
      unanswered.retain(request => request != (peer, span))
    }

    if entry.event is :message(peer, :holding(inventory) | :gone(_, _, inventory)) {
      ignored.retain(
        ((asked, span)) => asked != peer or inventory.pieces.any(piece => piece.encloses(span))
      )
    }

    ignored.retain(
      ((asked, span)) => asked != "front"
        or entry.known.get(asked) is some(own) and own.can_answer(span)
    )

    for effect in entry.effects {
      if effect is :send(peer, :ask(_, span, _, _)) {
        unanswered.push((peer, span))
        ignored.push((peer, span))
      }

      :finish(_, outcome) = effect else continue
      silent = outcome.silences.map(silence => (silence.node, silence.span))
      for gap in outcome.answer.missing {
        blamed = peers_asked_about(gap, silent)
        expect peers_asked_about(gap, unanswered).has_all(blamed)
        expect blamed.has_all(peers_asked_about(gap, ignored))

        // With nobody to blame, it's printed as "no copy was found".
        for id in gap.start..gap.end {
          expect not blamed.is_empty() or entry.known_copies(id).is_empty()
        }
      }
    }
  }
}

fn peers_asked_about(gap: Span, requests: [(Text, Span)]) -> Set<Text> {
  Set.of(requests.filter(request => request.1.overlaps(gap)).map(request => request.0))
}

// Who is asked about the recipe in this entry, and about which span.
fn Entry.requests_about(self, id: Int) -> List<(Text, Span)> {
  @effects.filter_map(effect => match effect {
    :send(peer, :ask(_, span, _, _)) if span.has(id) => (peer, span)
    else => none
  })
}

// The peer of which this entry brings news, and which of its pieces are new.
fn Entry.news_since(self, before: Entry) -> (Text, List<Span>)? {
  for peer, inventory in @known {
    earlier = before.known.get(peer) else Inventory { version: 0, pieces: [] }
    if earlier != inventory {
      return (peer, inventory.pieces.filter(piece => not earlier.pieces.has(piece)))
    }
  }

  none
}

fn any_lagging() -> List<Text> { each(["a"], ["a", "b"], ["a", "b", "front"]) }

test "news of a copy brings a request just if the recipe was waiting on a node that's behind" (
  seed: Int,
) {
  transcript = transcript_of(seed, any_lagging())
  for id in 1..=last_id {
    var asked: Text? = none, behind = Set<Text>()
    for at, entry in transcript {
      if entry.event is :message(_, :found(_, part)) and part.span.has(id) { break }
      if entry.effects.any(effect => effect is :finish(_, _)) { break }
      if entry.event is :message(peer, :behind(_, _)) { behind.add(peer) }
      sent = entry.requests_about(id).map(request => request.0)

      // Losing a piece, or being the first to have one, is another reason for a request.
      if asked is some(holder)
          and entry.news_since(transcript[at - 1]) is some((peer, pieces))
          and peer != holder {
        is_of_use = pieces.any(piece => piece.has(id)) and not behind.has(peer)
        expected: List<Text> = if behind.has(holder) and is_of_use { [peer] } else { [] }
        expect sent == expected
      }

      if sent.last() is some(peer) { asked = peer }
      if entry.known_copies(id).is_empty() { asked = none }
    }
  }
}

test "only a node that has ignored its latest request about a recipe is late with it" (seed: Int) {
  transcript = transcript_of(seed, any_lagging())
  for id in 1..=last_id {
    var unanswered: (Text, Span)? = none
    for entry in transcript {
      if entry.event is :message(peer, :gone(_, span, _) | :behind(_, span))
          and unanswered == (peer, span) {
        unanswered = none
      }

      for effect in entry.effects {
        if effect is :overdue(_, span, peer) and span.has(id) { expect unanswered?.0 == peer }
      }

      if entry.requests_about(id).last() is some(request) { unanswered = request }
    }
  }
}
