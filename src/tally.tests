import ./history { History }
import ./ledger { Ledger, Part }
import ./lineup { Lineup }
import ./piece { Piece }
import ./protocol { Outcome, Scope }
import ./samples { ids, query_for, twelve_recipe_lines, twelve_recipes }
import ./scenario
import ./simulation { Request }
import ./span { Span }

// An answer from a node that says that it searched `claimed`, but really searched `searched`.
fn answered(id: SearchId, claimed: Span, searched: Span) -> Observation {
  query = query_for(["egg"], 3)
  matches = Piece(searched, twelve_recipes()).search(searched, query, History(), 0)
  var ledger = Ledger(ids(1, 12), 3)
  _ = ledger.record(Part { span: claimed, node: "a", piece: claimed, matches })
  :answered(
    Request {
      id,
      at: 0s,
      via: Lineup(Set.of(["a"])),
      query,
      scope: Scope { collection: ids(1, 12) },
    },
    Outcome { answer: ledger.answer(), silences: [], behind: Map() },
  )
}

test "the check finds an answer that covers less or more than it says" {
  catalog = Catalog(scenario.parse(twelve_recipe_lines()))
  var tally = Tally { is_checking: true }
  tally.add(answered(1, ids(1, 12), ids(1, 12)), catalog)
  tally.add(answered(2, ids(1, 12), ids(1, 11)), catalog)
  tally.add(answered(3, ids(1, 6), ids(1, 6)), catalog)
  tally.add(answered(4, ids(1, 6), ids(1, 8)), catalog)
  expect tally.summary().lines() == [
    "4 searches: 2 complete, 2 partial, 0 unanswered",
    "WRONG: these searches disagree with one machine: [2, 4]",
  ]
}
