// The rules that a node follows for the pieces that it holds. A shelf is on disk, so it survives a
// crash.
//
// A move lets go of a copy only when the other node says that it has stored a new one, and then it
// lets go of just the copy that it sent. If the same piece has come back meanwhile, that's another
// copy and it stays, since the other node may have let go of its own on the strength of it.
import ./directory { Inventory }
import ./history { History }
import ./ledger { Part }
import ./one_machine { is_right, revised }
import ./piece { Piece, Query, Recipe }
import ./protocol { Effect, Message, Order, Refusal, Revision, SearchId, Wait }
import ./span { Span }

// After this many tries with no reply, a node keeps its piece and stops sending it.
const max_sends = 10

data Held { serial: Int, piece: Frozen<Piece> }

// A piece on its way to another node. For a move, `releases` is the serial of the copy here.
data Handoff { to: Text, piece: Frozen<Piece>, releases: Int?, sends: Int = 0, due: Duration }

pub type Shelf {
  pub readonly node: Text,
  patience: Wait,
  held: List<Held> = [],
  pub readonly version: Int = 0,
  handoffs: Map<Int, Handoff> = Map(),
  pub readonly next_handoff: Int = 0,
  // Without this, a repeated transfer would bring back a piece that has since moved on.
  received: Set<(Text, Int)> = Set(),
}
  // The next serial and the next handoff's number are unused, and a serial stands for one piece.
  claim every held in @held { held.serial <= @version }
  claim every a in @held {
    every b in @held { a.serial != b.serial or a.piece.span == b.piece.span }
  }
  claim every id, _ in @handoffs { id < @next_handoff }
  // A move can release only a copy that was here when it began, and is the piece that it sends.
  claim every _, handoff in @handoffs { can_release(handoff, @held, @version) }
  // Nothing but an order or a confirmation takes a piece off the shelf.
  claim every method except [obey, confirm, split, release] {
    every held in old @held { @has_piece(held.piece.span) }
  }

spec fn can_release(handoff: Handoff, copies: [Held], version: Int) -> Bool {
  serial = handoff.releases else return true
  serial <= version and every held in copies {
    held.serial != serial or held.piece.span == handoff.piece.span
  }
}

pub spec fn Shelf.holds(self, recipe: Int) -> Bool {
  any held in @held { held.piece.span.has(recipe) }
}

spec fn Shelf.has_piece(self, span: Span) -> Bool {
  any held in @held { held.piece.span == span }
}

// Whether there's a copy of just this piece, which no confirmation that's on its way could release.
spec fn Shelf.has_settled(self, span: Span) -> Bool {
  any held in @held {
    held.piece.span == span and every _, handoff in @handoffs { handoff.releases != held.serial }
  }
}

// Whether the handoff is a move that's still going on, of a piece that has the recipe.
pub spec fn Shelf.is_moving_out(self, id: Int, recipe: Int) -> Bool {
  @handoffs.get(id) is some(handoff)
    and handoff.releases is not none
    and handoff.piece.span.has(recipe)
}

// Whether each piece that's here, or is being sent from here, has just the starting recipes of its
// span.
pub spec fn Shelf.is_from(self, originals: [Frozen<Recipe>]) -> Bool {
  (every held in @held { held.piece.is_from(originals) })
    and every _, handoff in @handoffs { handoff.piece.is_from(originals) }
}

pub fn Shelf.new(node: Str, pieces: [Frozen<Piece>], patience: Wait) -> Shelf {
  claim every originals: [Frozen<Recipe>] {
    if every piece in pieces { piece.is_from(originals) } { result.is_from(originals) }
  }

  var shelf = Shelf { node, patience }
  for piece in pieces { shelf.store(piece) }
  shelf
}

pub fn Shelf.inventory(self) -> Inventory {
  Inventory { version: @version, pieces: @held.map(held => held.piece.span) }
}

// Returns the pieces that aren't being moved.
pub fn Shelf.settled_pieces(self) -> List<Span> {
  @held.filter_map(held => if @is_moving(held) { none } else { held.piece.span })
}

pub fn Shelf.can_answer(self, span: Span) -> Bool { @piece_enclosing(span) is not none }

// A node answers for all of a span or none of it. Any piece that has it all will do, even if it
// isn't the one that the coordinator had in mind.
pub fn Shelf.reply(
  self,
  search: SearchId,
  span: Span,
  query: Query,
  history: History,
  revision: Revision,
) -> Message {
  require revision <= history.changes.size
  claim if result is :found(_, part) { part.span == span and part.piece.encloses(span) }
  claim (result is :found(_, _)) == any held in @held { held.piece.span.encloses(span) }
  claim every originals: [Frozen<Recipe>] {
    if @is_from(originals) and result is :found(asker, part) {
      asker == search
        and is_right(part.matches, span, revised(originals, history.changes[..revision]), query)
    }
  }

  piece = @piece_enclosing(span) else return :gone(search, span, @inventory())
  :found(search, Part {
    span,
    node: @node,
    piece: piece.span,
    matches: piece.search(span, query, history, revision),
  })
}

pub fn Shelf.obey(edit self, order: Order, now: Duration, edit effects: List<Effect>) {
  claim if fails { identical(self, old self) }

  // Only a drop loses a recipe, and only one of the piece that it names.
  claim every recipe: Int {
    @holds(recipe) == (old self).holds(recipe)
      or (order is :drop(piece) and piece.has(recipe) and not @holds(recipe))
  }

  // No other piece goes, even if it's inside the one that's dropped or split.
  claim every held in old @held {
    @has_piece(held.piece.span)
      or (order is :drop(piece) | :split(piece, _) and piece == held.piece.span)
  }

  // Only a move sets a copy up to be released.
  claim every id, handoff in @handoffs {
    (old @handoffs).has(id)
      or handoff.releases is none
      or (order is :move(piece, to) and handoff.piece.span == piece and handoff.to == to)
  }

  claim every originals: [Frozen<Recipe>] {
    if (old self).is_from(originals) { @is_from(originals) }
  }

  match order {
    :move(span, to) => {
      held = @settled_copy(span)
      @begin(Handoff { to, piece: held.piece, releases: held.serial, due: now }, edit effects)
    }
    :replicate(span, to) => {
      source = @piece_enclosing(span) else fail Refusal.not_held
      @begin(
        Handoff { to, piece: Frozen.of(source.cut(span)), releases: none, due: now },
        edit effects,
      )
    }
    :split(span, at) => @split(@settled_copy(span), at)
    :drop(span) => @release(@settled_copy(span).serial)
  }
}

// Stores a piece that another node sent, and returns the reply.
pub fn Shelf.receive(edit self, from: Str, handoff: Int, piece: Frozen<Piece>) -> Message {
  // What it confirms has been stored, now or earlier, as a copy that no earlier move can release.
  claim result is :received(confirmed, _) and confirmed == handoff
  claim if (old @received).has((from, handoff)) {
    identical(self, old self)
  } else {
    @has_settled(piece.span)
  }

  claim every other: (Text, Int) {
    @received.has(other) == ((old @received).has(other) or other == (from, handoff))
  }

  claim every originals: [Frozen<Recipe>] {
    if (old self).is_from(originals) and piece.is_from(originals) { @is_from(originals) }
  }

  if @received.add((from, handoff)) { @store(piece) }
  :received(handoff, piece.span)
}

pub fn Shelf.confirm(edit self, id: Int) {
  // Just the copy that was moved goes.
  claim every held in old @held {
    @held.any(kept => kept.serial == held.serial)
      == ((old @handoffs).get(id)?.releases != held.serial)
  }

  claim every recipe: Int {
    if (old self).holds(recipe) { @holds(recipe) or (old self).is_moving_out(id, recipe) }
  }

  claim every originals: [Frozen<Recipe>] {
    if (old self).is_from(originals) { @is_from(originals) }
  }

  handoff = @handoffs.swap_remove(id) else return  // The reply is a repeat, or came too late.
  if handoff.releases is some(serial) { @release(serial) }
}

// Turns a move into a copy, so that the piece stays when it's confirmed.
pub fn Shelf.keep(edit self, id: Int) {
  claim identical(self, Shelf { ..old self, handoffs: @handoffs })
  claim @handoffs.get(id)?.releases is none
  claim every originals: [Frozen<Recipe>] {
    if (old self).is_from(originals) { @is_from(originals) }
  }

  if edit @handoffs.get(id) is some(handoff) { handoff.releases = none }
}

// Whether the handoff has been neither confirmed nor given up.
pub fn Shelf.is_sending(self, id: Int) -> Bool { @handoffs.has(id) }

// Sends a piece, if it's still unconfirmed and a try is due.
pub fn Shelf.review(edit self, id: Int, now: Duration, edit effects: List<Effect>) {
  claim identical(self, Shelf { ..old self, handoffs: @handoffs })

  // What's sent under a handoff's number is that handoff's piece.
  claim every i in old effects.size..effects.size {
    if effects[i] is :send(to, message) {
      message is :transfer(sent, piece)
        and sent == id
        and (old @handoffs).get(id) is some(handoff)
        and to == handoff.to
        and identical(piece, handoff.piece)
    }
  }

  claim every originals: [Frozen<Recipe>] {
    if (old self).is_from(originals) { @is_from(originals) }
  }

  edit handoff = @handoffs.get(id) else return
  if now < handoff.due { return }
  if handoff.sends == max_sends {
    effects.push(:give_up(handoff.piece.span, handoff.to))
    _ = @handoffs.swap_remove(id)
    return
  }

  handoff.sends += 1
  handoff.due = now + @patience
  effects.push(:send(handoff.to, :transfer(id, handoff.piece)))
  effects.push(:set_timer(handoff.due, :review_handoff(id)))
}

// Sets the timers again after a crash.
pub fn Shelf.resume(self, now: Duration, edit effects: List<Effect>) {
  for id, handoff in @handoffs {
    effects.push(:set_timer(max(now, handoff.due), :review_handoff(id)))
  }
}

fn Shelf.begin(edit self, take handoff: Handoff, edit effects: List<Effect>) {
  proved require can_release(handoff, @held, @version)
  claim every originals: [Frozen<Recipe>] {
    if (old self).is_from(originals) and (old handoff).piece.is_from(originals) {
      @is_from(originals)
    }
  }

  (id, now) = (@next_handoff, handoff.due)
  @next_handoff += 1
  @handoffs[id] = handoff
  @review(id, now, edit effects)
}

fn Shelf.split(edit self, whole: Held, at: Int) {
  proved require any held in @held { identical(held, whole) }
  claim identical(@handoffs, old @handoffs)
  claim every recipe: Int { @holds(recipe) == (old self).holds(recipe) }
  claim every held in old @held {
    held.piece.span == whole.piece.span or @has_piece(held.piece.span)
  }

  claim every originals: [Frozen<Recipe>] {
    if (old self).is_from(originals) { @is_from(originals) }
  }

  span = whole.piece.span
  (low, high) = (Span { start: span.start, end: at }, Span { start: at, end: span.end })
  prove every held in @held { held.serial != whole.serial or held.piece.span == span }
  @store(Frozen.of(whole.piece.cut(low)))
  @store(Frozen.of(whole.piece.cut(high)))
  prove every held in @held { held.serial != whole.serial or held.piece.span == span }
  prove @has_piece(low) and @has_piece(high)
  @release(whole.serial)
  prove @has_piece(low) and @has_piece(high)
}

fn Shelf.piece_enclosing(self, span: Span) -> Frozen<Piece>? {
  @held.first_where(held => held.piece.span.encloses(span))?.piece
}

fn Shelf.settled_copy(self, span: Span) -> Held {
  found = @held.first_where(held => held.piece.span == span) else fail Refusal.not_held
  if @is_moving(found) { fail Refusal.moving }
  found
}

fn Shelf.is_moving(self, held: Held) -> Bool {
  @handoffs.any((_, handoff) => handoff.releases == held.serial)
}

// The new copy takes the place of any that has the same span.
fn Shelf.store(edit self, piece: Frozen<Piece>) {
  claim every recipe: Int {
    @holds(recipe) == ((old self).holds(recipe) or piece.span.has(recipe))
  }

  claim every originals: [Frozen<Recipe>] {
    if (old self).is_from(originals) and piece.is_from(originals) { @is_from(originals) }
  }

  @held.retain(held => held.piece.span != piece.span)
  @version += 1
  @held.push(Held { serial: @version, piece })
}

fn Shelf.release(edit self, serial: Int) {
  @held.retain(held => held.serial != serial)
  @version += 1
}
