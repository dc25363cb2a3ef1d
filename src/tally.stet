// Counts how a run's searches ended, and can check each answer against a search on one machine.
import ./catalog { Catalog }
import ./ledger { Answer }
import ./one_machine
import ./protocol { Revision, SearchId }
import ./simulation { Observation, Request }
import ./piece { Query, Recipe }

pub data Tally {
  is_checking: Bool,
  complete: Int = 0,
  partial: Int = 0,
  unanswered: Int = 0,
  wrong: List<SearchId> = [],
  // The recipes that the last answer was checked against, since the next often has the same moment.
  revision: Revision = 0,
  recipes: List<Frozen<Recipe>> = [],
}

pub fn Tally.add(edit self, seen: Observation, catalog: Catalog) {
  if seen is :abandoned(_) { @unanswered += 1 }
  :answered(request, outcome) = seen else return
  if outcome.answer.is_complete() { @complete += 1 } else { @partial += 1 }
  if @is_checking and not @is_right(outcome.answer, request, catalog) { @wrong.push(request.id) }
}

fn Tally.is_right(edit self, answer: Answer, request: Request, catalog: Catalog) -> Bool {
  revision = request.scope.revision
  if revision == 0 { return agrees_with(answer, request.query, catalog.originals) }
  if replace(edit @revision, revision) != revision { @recipes = catalog.recipes(revision) }
  agrees_with(answer, request.query, @recipes)
}

fn agrees_with(answer: Answer, query: Query, recipes: [Frozen<Recipe>]) -> Bool {
  answer.matches
    == one_machine.search(recipes, query, id => not answer.missing.any(gap => gap.has(id)))
}

pub fn Tally.summary(self) -> Text {
  searches = (@complete + @partial + @unanswered).with_noun("search", "searches")
  answers = "{@complete.with_commas()} complete, {@partial.with_commas()} partial"
  counts = "{searches}: {answers}, {@unanswered.with_commas()} unanswered\n"
  if not @is_checking { return counts }
  if @wrong.is_empty() {
    return "{counts}Every answer agrees with one machine on the recipes that it covers.\n"
  }

  "{counts}WRONG: these searches disagree with one machine: {@wrong}\n"
}
