import ./history { History }
import ./ledger { Ledger, Part }
import ./lineup { Lineup }
import ./piece { Piece }
import ./protocol { Outcome, Scope }
import ./samples { ids, query_for, twelve_recipe_lines, twelve_recipes }
import ./scenario
import ./simulation { Request }
import ./span { Span }
import ./tally { Tally }

// An answer from a node that says that it searched `claimed`, but really searched `searched`.
fn answered(id: SearchId, claimed: Span, searched: Span) -> Observation {
  query = query_for(["egg"], 3)
  matches = Piece(searched, twelve_recipes()).search(searched, query, History(), 0)
  var ledger = Ledger(ids(1, 12), 3)
  _ = ledger.record(Part { span: claimed, node: "a", piece: claimed, matches })
  :answered(
    Request {
      id,
      at: 0s,
      via: Lineup(Set.of(["a"])),
      query,
      scope: Scope { collection: ids(1, 12) },
    },
    Outcome { answer: ledger.answer(), silences: [], behind: Map() },
  )
}

test "the check finds an answer that covers less or more than it says" {
  catalog = Catalog(scenario.parse(twelve_recipe_lines()))
  answers = [
    answered(1, ids(1, 12), ids(1, 12)),
    answered(2, ids(1, 12), ids(1, 11)),
    answered(3, ids(1, 6), ids(1, 6)),
    answered(4, ids(1, 6), ids(1, 8)),
  ]

  var tally = Tally {}, checker = Checker()
  for seen in answers {
    tally.add(seen)
    checker.check(seen, catalog)
  }

  expect tally.summary() == "4 searches: 2 complete, 2 partial, 0 unanswered\n"
  expect checker.summary() == "WRONG: these searches disagree with one machine: [2, 4]\n"
}
