// What nodes say to each other, and what they ask of the world around them. A node's rules use no
// ports: they take an event and the time since the run began, and add effects to a list.
import ./directory { Inventory }
import ./ledger { Answer, Part }
import ./piece { Piece, Query }
import ./span { Span }

// Whoever starts a search numbers it, and never uses that number again.
pub type SearchId = Size

// A moment in the recipes' history, as the number of changes that had been made by then. Changes
// are numbered from 0, so it's also the number of the next one.
pub type Revision = Size

pub type Message =
  | ask(search: SearchId, span: Span, query: Query, revision: Revision)
  | found(search: SearchId, part: Part)
  | gone(search: SearchId, span: Span, inventory: Inventory)
  | behind(search: SearchId, span: Span)  // The matches will follow once the node has caught up.
  | what_do_you_hold
  | holding(Inventory)
  | transfer(handoff: Int, piece: Frozen<Piece>)
  | received(handoff: Int, span: Span)

// If this is a reply to an `ask`, returns that request's search and span.
pub fn Message.in_reply_to(self) -> (SearchId, Span)? {
  match self {
    :found(search, part) => (search, part.span)
    :gone(search, span, _) | :behind(search, span) => (search, span)
    :ask(_, _, _, _) | :what_do_you_hold | :holding(_) | :transfer(_, _) | :received(_, _) => none
  }
}

// What passes between a node and the catalog. A change is never altered once it's made, so those on
// their way are given by their numbers, and a long backlog isn't copied for each request.
pub type Mail =
  | lacking(since: Revision)  // This goes to the catalog.
  | changes(first: Revision, end: Revision)

// What an operator or a rebalancer can tell a node to do with its pieces.
pub type Order =
  | move(piece: Span, to: Text)
  | replicate(span: Span, to: Text)  // The span may be only part of a piece.
  | split(piece: Span, at: Int)
  | drop(piece: Span)

pub table Refusal | reason: Str {
  not_held        | "has no such piece"
  moving          | "is already moving that piece"
  down            | "is down"
}

// A timer can't be canceled, so each is harmless if it fires when there's nothing left to do.
pub type Timer = review_search(SearchId) | review_handoff(Int)

pub type Effect =
  | send(to: Text, message: Message)
  | ask_catalog(since: Revision)
  | set_timer(at: Duration, timer: Timer)
  | overdue(search: SearchId, span: Span, node: Text)  // This is only for the trace.
  | finish(search: SearchId, outcome: Outcome)
  | refuse(Order, Refusal)
  | give_up(span: Span, to: Text)

// Who to blame for a missing portion is in `silences`, the search's unanswered requests, and in
// `behind`, the spans about which each node said that it was behind.
pub data Outcome { answer: Answer, silences: List<Silence>, behind: Map<Text, Set<Span>> }
pub data Silence { span: Span, node: Text }

pub type Wait = Duration where it > 0s

// A node waits `patience` for a reply before it tries again. A search may take `deadline` in all.
pub data Timing { patience: Wait = 100ms, deadline: Wait = 1s }

// What a search is about, which is settled when it begins. `unused` has the stretches of the
// collection that are between pieces and have never had a recipe.
pub data Scope { revision: Revision = 0, collection: Span, unused: List<Span> = [] }
  where every stretch in unused { collection.start < stretch.start }

// The site as it is when the run begins.
pub data Cluster { nodes: List<Text>, collection: Span, timing: Timing }

pub fn Cluster.broadcast(self, message: Message, edit effects: List<Effect>) {
  for node in @nodes { effects.push(:send(node, message)) }
}
