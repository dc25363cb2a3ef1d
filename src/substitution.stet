// When a search asks for a portion again, and whom it may ask. Each function here makes one of the
// choices, for every cause. `Coordinator.assign_all` acts on them.
import ./directory { Inventory }
import ./planner { Offer, Step }
import ./portion { Portion, Tried }
import ./search { Search }
import ./span { Span }

// Why a search is looking for copies.
pub type Cause =
  | due  // A new portion is due at once, and any other when its patience runs out.
  | holding(node: Str, inventory: read Inventory)  // The node may have lost or gained pieces.
  | new_copies(node: Str, pieces: [Span])  // The node wasn't known to have these.
  | gone(node: Str, span: Span)  // The node has turned that request away.
  | behind(node: Str, span: Span)  // The node can't answer that request yet.

// Returns the portions to ask for, each with its position.
pub fn Cause.portions(self, search: Search, now: Duration) -> List<(Int, Portion)> {
  match self {
    :due => search.find_portions(portion => portion.due <= now)
    :holding(node, inventory) => search.find_portions(portion => match portion.asked() {
      some(asked) => asked == node and not inventory.can_answer(portion.span)
      none => inventory.pieces.any(piece => piece.overlaps(portion.span))
    })
    :new_copies(_, pieces) => search.find_portions(portion => {
      portion.asked() is some(asked)
        and search.behind.has(asked)
        and pieces.any(piece => piece.overlaps(portion.span))
    })
    :gone(node, span) => search.find_portions(portion => match portion.status {
      :requested(asked) | :promised(asked) => span == portion.span and asked == node
      :left_over(asked) => span.encloses(portion.span) and asked == node
      :unasked => false
    })
    :behind(node, span) =>
      search.find_portions(portion => span.encloses(portion.span) and portion.awaited() == node)
  }
}

// Keeps the copies that may be asked now. The others wait for their turn.
pub fn Cause.narrow(self, edit offers: List<Offer>, search: Search) {
  match self {
    :due | :holding(_, _) | :gone(_, _) => {}
    :new_copies(node, pieces) =>
      offers.retain(offer => offer.node == node and pieces.has(offer.piece))
    :behind(_, _) => offers.retain(offer => not search.behind.has(offer.node))
  }
}

// Whether the plan shows that no copy is known of some of its portion. Once the copies have been
// narrowed, a step that has none doesn't show that.
pub fn Cause.finds_no_copy(self, plan: [Step]) -> Bool {
  match self {
    :due | :holding(_, _) | :gone(_, _) => plan.any(step => step.offer is none)
    :new_copies(_, _) | :behind(_, _) => false
  }
}

// Who has now had a turn at the portion. Losing a piece doesn't use up a node's turn.
pub fn Cause.tried(self, portion: Portion) -> Tried {
  match self {
    :due | :new_copies(_, _) | :behind(_, _) => portion.tried_after_turn()
    :holding(_, _) | :gone(_, _) => portion.tried
  }
}

// What one step's share of a portion waits for. With no copy to ask, it goes on waiting for a node
// that's behind, or else for a copy to turn up.
pub fn Cause.share(self, whole: Portion, step: Step, tried: Tried, due: Duration) -> Portion {
  span = step.span
  if step.offer is some(offer) {
    return Portion { span, status: :requested(offer.node), due, tried }
  }

  match self {
    :due | :holding(_, _) | :gone(_, _) => Portion { span, status: :unasked, due, tried }
    :new_copies(_, _) => whole.narrowed_to(span)
    :behind(node, _) => Portion { span, status: :promised(node), due: whole.due, tried }
  }
}
