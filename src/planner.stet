// Chooses index copies that cover a portion of the collection, with each recipe in one of them.
import ./span { Span }

// A node's copy of a piece. A higher cost means that the node is less likely to answer.
pub data Offer { node: Text, piece: Span, cost: Int }

// Says which copy to ask about `span`, or that there is none.
pub data Step { span: Span, offer: Offer? }

// The steps run from the portion's start to `end`, with no gap and no overlap.
spec fn tile(steps: [Step], portion: Span, end: Int) -> Bool {
  if steps.size == 0 { return end == portion.start }
  steps[0].span.start == portion.start
    and steps[steps.size - 1].span.end == end
    and every i in 1..steps.size { steps[i - 1].span.end == steps[i].span.start }
}

// The step's copy has all of its span, and no cheaper copy has any of it. A step goes without only
// if no copy has any of it.
spec fn is_best_choice(step: Step, offers: [Offer]) -> Bool {
  match step.offer {
    some(chosen) => offers.has(chosen)
      and chosen.piece.encloses(step.span)
      and every offer in offers {
        not offer.piece.overlaps(step.span) or chosen.cost <= offer.cost
      }
    none => every offer in offers { not offer.piece.overlaps(step.span) }
  }
}

// Of the cheapest copies, each step takes the one that reaches furthest, to send few requests. A
// tie goes to the earlier offer.
pub fn plan(portion: Span, offers: [Offer]) -> List<Step> {
  claim tile(result, portion, portion.end)
  claim every step in result { portion.encloses(step.span) and is_best_choice(step, offers) }

  // Each recipe of the portion is in just one step.
  claim every id in portion.start..portion.end {
    any step in result { step.span.has(id) }
  }

  claim every j in 0..result.size {
    every i in 0..j { result[i].span.end <= result[j].span.start }
  }

  claim terminates

  var steps = List<Step>(), next = portion.start
  while next < portion.end {
    decreases portion.end - next

    step = first_step(Span { start: next, end: portion.end }, offers)
    next = step.span.end
    steps.push(step)
  }

  steps
}

fn first_step(rest: Span, offers: [Offer]) -> Step {
  claim result.span.start == rest.start and result.span.end <= rest.end
  claim is_best_choice(result, offers)

  chosen = offers
    .filter(offer => offer.piece.has(rest.start))
    .min_by(offer => (offer.cost, -min(offer.piece.end, rest.end)))

  // The step ends with its piece, or sooner if a better copy begins.
  var end = min(chosen?.piece.end else rest.end, rest.end)
  for offer in offers {
    is_better = if chosen is some(current) { offer.cost < current.cost } else { true }
    if is_better and rest.start < offer.piece.start < end { end = offer.piece.start }
  }

  Step { span: Span { start: rest.start, end }, offer: chosen }
}
