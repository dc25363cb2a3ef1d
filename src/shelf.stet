// The rules that a node follows for the pieces that it holds. A shelf is on disk, so it survives a
// crash.
import ./directory { Inventory }
import ./ledger { Part }
import ./piece { Piece, Query }
import ./protocol { Message, SearchId }
import ./span { Span }

pub type Shelf { node: Text, pieces: List<Frozen<Piece>>, version: Int = 0 }

pub fn Shelf.new(node: Str, take pieces: List<Frozen<Piece>>) -> Shelf { Shelf { node, pieces } }

pub fn Shelf.inventory(self) -> Inventory {
  Inventory { version: @version, pieces: @pieces.map(piece => piece.span) }
}

// A node answers for all of a span or none of it. Any piece that has it all will do, even if it
// isn't the one that the coordinator had in mind.
pub fn Shelf.reply(self, search: SearchId, span: Span, query: Query) -> Message {
  claim if result is :found(_, part) { part.span == span and part.piece.encloses(span) }

  piece = @pieces.first_where(held => held.span.encloses(span))
    else return :gone(search, span, @inventory())
  :found(search, Part { span, node: @node, piece: piece.span, matches: piece.search(span, query) })
}
