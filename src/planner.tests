import ./samples { SmallSpan, ids }

fn offer_of(node: Str, first: Int, last: Int, cost: Int = 0) -> Offer {
  Offer { node, piece: ids(first, last), cost }
}

fn planned(portion: Span, offers: [Offer]) -> Text {
  plan(portion, offers).map(step => "{step.span} {step.offer?.node else "nobody"}").join(", ")
}

test "one large piece is preferred to several small ones" {
  offers = [offer_of("a", 1, 4), offer_of("b", 5, 8), offer_of("old", 1, 8)]
  expect planned(ids(1, 8), offers) == "1-8 old"
}

test "overlapping pieces are each asked about their own share" {
  expect planned(ids(1, 9), [offer_of("a", 1, 6), offer_of("b", 4, 12)]) == "1-6 a, 7-9 b"
}

test "a costly piece is used only where nothing else will do" {
  offers = [offer_of("slow", 1, 9, cost: 1), offer_of("a", 4, 6)]
  expect planned(ids(1, 9), offers) == "1-3 slow, 4-6 a, 7-9 slow"
}

test "what no piece has is left as a step of its own" {
  expect planned(ids(1, 9), [offer_of("a", 4, 6)]) == "1-3 nobody, 4-6 a, 7-9 nobody"
  expect planned(ids(1, 9), []) == "1-9 nobody"
}

test "each recipe of the portion is in one step, and no other recipe is in any" (
  portion: SmallSpan,
  pieces: List<(SmallSpan, Bool)>,
) {
  offers =
    pieces.map(((piece, is_slow)) => Offer { node: "a", piece: piece.span(), cost: Int(is_slow) })
  steps = plan(portion.span(), offers)
  for id in 0..=13 {
    expect steps.count(step => step.span.has(id)) == Int(portion.span().has(id))
  }
}
