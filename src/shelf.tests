// These tests play the network by hand.
import random { Rng }
import ./samples { ids, twelve_recipes }

fn shelf_with(node: Str, spans: [Span]) -> Shelf {
  Shelf(node, spans.map(span => Frozen.of(Piece(span, twelve_recipes()))), 100ms)
}

// What a shelf with 1-8 and 3-6 holds after an order, if any piece that it sends is confirmed.
fn after(order: Order) -> Text {
  var shelf = shelf_with("a", [ids(1, 8), ids(3, 6)]), effects = List<Effect>()
  shelf.obey(order, 0s, edit effects) catch refusal { return refusal.reason }
  shelf.confirm(0)
  "{shelf.inventory().pieces}"
}

test after {
  :split(ids(1, 8), 2)       => "[3-6, 1-1, 2-8]"
  :split(ids(3, 6), 6)       => "[1-8, 3-5, 6-6]"
  :drop(ids(3, 6))           => "[1-8]"
  :drop(ids(1, 8))           => "[3-6]"
  :drop(ids(1, 6))           => "has no such piece"
  :move(ids(1, 8), "b")      => "[3-6]"
  :replicate(ids(1, 8), "b") => "[1-8, 3-6]"
  :replicate(ids(8, 9), "b") => "has no such piece"
}

// A message stays on the wire, so it may be delivered late, again and again, or never.
data Sent { from: Int, to: Int, message: Message }

test "no recipe is lost, however transfers and confirmations are lost, repeated and reordered" (
  seed: Int,
) {
  var rng = random.new(seed), wire = List<Sent>(), now = 0s
  var shelves = [shelf_with("0", [ids(1, 4)]), shelf_with("1", [ids(3, 4)]), shelf_with("2", [])]
  for _ in 0..300 {
    var effects = List<Effect>()
    at = rng.below(3)
    match rng.below(10) {
      0..=2 => if any_order(shelves[at], "{(at + rng.between(1, 2)) % 3}", edit rng)
          is some(order) {
        shelves[at].obey(order, now, edit effects) catch refusal { expect refusal == :moving }
      }
      3 => {
        now += 100ms
        for id in shelves[at].handoffs.keys() { shelves[at].review(id, now, edit effects) }
      }
      else => if rng.choice(if rng.chance(0.7) { wire.last_items(4) } else { wire[..] })
          is some(sent) {
        if deliver(edit shelves[sent.to], sent) is some(reply) { wire.push(reply) }
      }
    }

    for effect in effects {
      :send(to, message) = effect else continue
      wire.push(Sent { from: at, to: to.to_int() else panic("nodes are numbered"), message })
    }

    for id in 1..=4 {
      expect shelves.any(shelf => shelf.inventory().pieces.any(piece => piece.has(id)))
    }
  }
}

fn any_order(shelf: Shelf, to: Str, edit rng: Rng) -> Order? {
  piece = try rng.choice(shelf.inventory().pieces)
  match rng.below(12) {
    0 if piece.end - piece.start > 1 => :split(piece, rng.between(piece.start + 1, piece.end - 1))
    1 => :replicate(piece, to)
    else => :move(piece, to)
  }
}

// Returns the reply, if there is one.
fn deliver(edit shelf: Shelf, sent: Sent) -> Sent? {
  if sent.message is :received(handoff, _) { shelf.confirm(handoff) }
  :transfer(handoff, piece) = sent.message else return none
  Sent { from: sent.to, to: sent.from, message: shelf.receive("{sent.from}", handoff, piece) }
}
