import ./history { History }
import ./one_machine
import ./piece { Piece }
import ./samples { SmallSpan, ids, query_for, twelve_recipes }

fn reply_for(span: Span) -> Part {
  matches = Piece(span, twelve_recipes()).search(span, query_for(["egg"], 3), History(), 0)
  Part { span, node: "osaka", piece: span, matches }
}

test "a large piece that answers late replaces its substitutes" {
  var ledger = Ledger(ids(1, 12), 3)
  expect ledger.record(reply_for(ids(3, 4)))
  expect ledger.record(reply_for(ids(9, 12)))
  expect ledger.missing() == [ids(1, 2), ids(5, 8)]

  expect ledger.record(reply_for(ids(1, 8)))
  expect ledger.parts.map(part => part.span) == [ids(1, 8), ids(9, 12)]
  expect ledger.missing().is_empty()
  expect ledger.total().count == 6
  expect ledger.total().best.map(hit => hit.id) == [2, 8, 4]
}

test "a repeat, a part of a part, a partial overlap and a stray are all turned away" {
  var ledger = Ledger(ids(1, 10), 3)
  expect ledger.record(reply_for(ids(1, 6)))
  expect not ledger.record(reply_for(each(ids(1, 6), ids(2, 4), ids(6, 9), ids(9, 12))))
  expect ledger.total().count == 3
}

test "after any replies, the total is one machine's for what isn't missing" (
  replies: List<SmallSpan>,
) {
  var ledger = Ledger(ids(1, 12), 3)
  for reply in replies {
    _ = ledger.record(reply_for(reply.span()))
    gaps = ledger.missing()
    expect ledger.total() == one_machine.search(
      twelve_recipes(),
      query_for(["egg"], 3),
      id => not gaps.any(gap => gap.has(id)),
    )
  }
}
