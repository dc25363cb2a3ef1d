// The rules that a node follows for the pieces that it holds. A shelf is on disk, so it survives a
// crash.
//
// A move lets go of a copy only when the other node says that it has stored a new one, and then it
// lets go of just the copy that it sent. If the same piece has come back meanwhile, that's another
// copy and it stays, since the other node may have let go of its own on the strength of it.
import ./directory { Inventory }
import ./ledger { Part }
import ./one_machine { is_right }
import ./piece { Piece, Query, Recipe }
import ./protocol { Effect, Message, Order, Refusal, SearchId, Wait }
import ./span { Span }

// After this many tries with no reply, a node keeps its piece and stops sending it.
const max_sends = 10

data Held { serial: Int, piece: Frozen<Piece> }

// A piece on its way to another node. For a move, `releases` is the serial of the copy here.
data Handoff { to: Text, piece: Frozen<Piece>, releases: Int?, sends: Int = 0, due: Duration }

pub type Shelf {
  node: Text,
  patience: Wait,
  held: List<Held> = [],
  pub readonly version: Int = 0,
  handoffs: Map<Int, Handoff> = Map(),
  next_handoff: Int = 0,
  // Without this, a repeated transfer would bring back a piece that has since moved on.
  received: Set<(Text, Int)> = Set(),
}

// Whether each piece that's here, or is being sent from here, has the catalog's recipes in its
// span.
pub spec fn Shelf.is_from(self, catalog: [Frozen<Recipe>]) -> Bool {
  (every held in @held { held.piece.is_from(catalog) })
    and every _, handoff in @handoffs { handoff.piece.is_from(catalog) }
}

pub fn Shelf.new(node: Str, pieces: [Frozen<Piece>], patience: Wait) -> Shelf {
  claim every catalog: [Frozen<Recipe>] {
    if every piece in pieces { piece.is_from(catalog) } { result.is_from(catalog) }
  }

  var shelf = Shelf { node, patience }
  for piece in pieces { shelf.store(piece) }
  shelf
}

pub fn Shelf.inventory(self) -> Inventory {
  Inventory { version: @version, pieces: @held.map(held => held.piece.span) }
}

// Returns the pieces that aren't being moved.
pub fn Shelf.settled_pieces(self) -> List<Span> {
  @held.filter(held => not @is_moving(held)).map(held => held.piece.span)
}

// A node answers for all of a span or none of it. Any piece that has it all will do, even if it
// isn't the one that the coordinator had in mind.
pub fn Shelf.reply(self, search: SearchId, span: Span, query: Query) -> Message {
  claim if result is :found(_, part) { part.span == span and part.piece.encloses(span) }
  claim (result is :found(_, _)) == any held in @held { held.piece.span.encloses(span) }
  claim every catalog: [Frozen<Recipe>] {
    if @is_from(catalog) and result is :found(asker, part) {
      asker == search and is_right(part.matches, span, catalog, query)
    }
  }

  piece = @piece_enclosing(span) else return :gone(search, span, @inventory())
  :found(search, Part { span, node: @node, piece: piece.span, matches: piece.search(span, query) })
}

pub fn Shelf.obey(edit self, order: Order, now: Duration, edit effects: List<Effect>) {
  claim every catalog: [Frozen<Recipe>] {
    if (old self).is_from(catalog) { @is_from(catalog) }
  }

  match order {
    :move(span, to) => {
      held = @settled_copy(span)
      @begin(Handoff { to, piece: held.piece, releases: held.serial, due: now }, edit effects)
    }
    :replicate(span, to) => {
      source = @piece_enclosing(span) else fail Refusal.not_held
      @begin(
        Handoff { to, piece: Frozen.of(source.cut(span)), releases: none, due: now },
        edit effects,
      )
    }
    :split(span, at) => {
      held = @settled_copy(span)
      @store(Frozen.of(held.piece.cut(Span { start: span.start, end: at })))
      @store(Frozen.of(held.piece.cut(Span { start: at, end: span.end })))
      @release(held.serial)
    }
    :drop(span) => @release(@settled_copy(span).serial)
  }
}

// Stores a piece that another node sent, and returns the reply.
pub fn Shelf.receive(edit self, from: Str, handoff: Int, piece: Frozen<Piece>) -> Message {
  claim every catalog: [Frozen<Recipe>] {
    if (old self).is_from(catalog) and piece.is_from(catalog) { @is_from(catalog) }
  }

  if @received.add((from, handoff)) { @store(piece) }
  :received(handoff, piece.span)
}

pub fn Shelf.confirm(edit self, id: Int) {
  claim every catalog: [Frozen<Recipe>] {
    if (old self).is_from(catalog) { @is_from(catalog) }
  }

  handoff = @handoffs.swap_remove(id) else return  // The reply is a repeat, or came too late.
  if handoff.releases is some(serial) { @release(serial) }
}

// Sends a piece, if it's still unconfirmed and a try is due.
pub fn Shelf.review(edit self, id: Int, now: Duration, edit effects: List<Effect>) {
  claim every catalog: [Frozen<Recipe>] {
    if (old self).is_from(catalog) { @is_from(catalog) }
  }

  edit handoff = @handoffs.get(id) else return
  if now < handoff.due { return }
  if handoff.sends == max_sends {
    effects.push(:give_up(handoff.piece.span, handoff.to))
    _ = @handoffs.swap_remove(id)
    return
  }

  handoff.sends += 1
  handoff.due = now + @patience
  effects.push(:send(handoff.to, :transfer(id, handoff.piece)))
  effects.push(:set_timer(handoff.due, :review_handoff(id)))
}

// Sets the timers again after a crash.
pub fn Shelf.resume(self, now: Duration, edit effects: List<Effect>) {
  for id, handoff in @handoffs {
    effects.push(:set_timer(max(now, handoff.due), :review_handoff(id)))
  }
}

fn Shelf.begin(edit self, take handoff: Handoff, edit effects: List<Effect>) {
  claim every catalog: [Frozen<Recipe>] {
    if (old self).is_from(catalog) and (old handoff).piece.is_from(catalog) { @is_from(catalog) }
  }

  (id, now) = (@next_handoff, handoff.due)
  @next_handoff += 1
  @handoffs[id] = handoff
  @review(id, now, edit effects)
}

fn Shelf.piece_enclosing(self, span: Span) -> Frozen<Piece>? {
  @held.first_where(held => held.piece.span.encloses(span))?.piece
}

fn Shelf.settled_copy(self, span: Span) -> Held {
  found = @held.first_where(held => held.piece.span == span) else fail Refusal.not_held
  if @is_moving(found) { fail Refusal.moving }
  found
}

fn Shelf.is_moving(self, held: Held) -> Bool {
  @handoffs.any((_, handoff) => handoff.releases == held.serial)
}

// The new copy takes the place of any that has the same span.
fn Shelf.store(edit self, piece: Frozen<Piece>) {
  claim every catalog: [Frozen<Recipe>] {
    if (old self).is_from(catalog) and piece.is_from(catalog) { @is_from(catalog) }
  }

  @held.retain(held => held.piece.span != piece.span)
  @version += 1
  @held.push(Held { serial: @version, piece })
}

fn Shelf.release(edit self, serial: Int) {
  @held.retain(held => held.serial != serial)
  @version += 1
}
