// Does the work of `--check`, which compares each answer with a search on one machine.
import ./catalog { Catalog }
import ./ledger { Answer }
import ./one_machine
import ./piece { Query, Recipe }
import ./protocol { Revision, SearchId }
import ./simulation { Observation, Request }

data Snapshot { revision: Revision, recipes: List<Frozen<Recipe>> }

pub type Checker {
  wrong: List<SearchId> = [],
  // The last one that was made, since the next answer is often about the same moment.
  cached: Snapshot? = none,
}

pub fn Checker.new() -> Checker { Checker {} }

pub fn Checker.check(edit self, seen: Observation, catalog: Catalog) {
  :answered(request, outcome) = seen else return
  if not @is_right(outcome.answer, request, catalog) { @wrong.push(request.id) }
}

fn Checker.is_right(edit self, answer: Answer, request: Request, catalog: Catalog) -> Bool {
  revision = request.scope.revision

  // This is only a shortcut, which saves copying the originals.
  if revision == 0 { return agrees_with(answer, request.query, catalog.originals) }
  agrees_with(answer, request.query, @snapshot_at(revision, catalog).recipes)
}

fn Checker.snapshot_at(edit self, revision: Revision, catalog: Catalog) -> edit Snapshot {
  if @cached?.revision != revision {
    @cached = Snapshot { revision, recipes: catalog.recipes(revision) }
  }

  @cached else panic("it was just made, if there was none")
}

fn agrees_with(answer: Answer, query: Query, recipes: [Frozen<Recipe>]) -> Bool {
  answer.matches
    == one_machine.search(recipes, query, id => not answer.missing.any(gap => gap.has(id)))
}

pub fn Checker.has_found_wrong(self) -> Bool { not @wrong.is_empty() }

pub fn Checker.summary(self) -> Text {
  if @has_found_wrong() {
    return "WRONG: these searches disagree with one machine: {@wrong}\n"
  }

  "Every answer agrees with one machine on the recipes that it covers.\n"
}
