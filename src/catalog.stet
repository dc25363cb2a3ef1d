// The site's own record of its recipes. It isn't a node, never fails and answers no searches.
import ./one_machine { has_distinct_ids, revised }
import ./piece { Change, Recipe, is_in_id_order }
import ./protocol { Revision, Scope }
import ./scenario { Scenario }
import ./span { Span, names }

pub table Rejection | reason: Str {
  no_piece          | "no starting piece has that id"
  no_recipe         | "there's no such recipe"
}

pub type Catalog {
  pub readonly originals: List<Frozen<Recipe>>,
  pub readonly changes: List<Change> = [],
  // The numbers of each id's changes, in order. Never replace this with a node's History, which
  // does the same job: `--check` relies on this index to catch a mistake in that one.
  change_numbers: Map<Int, List<Revision>> = Map(),
  starting_pieces: List<Span>,
  collection: Span,  // It spans every id that has ever had a recipe.
}
  claim is_in_id_order(@originals)
  claim every recipe in @originals { @collection.has(recipe.id) }
  claim every _, numbers in @change_numbers {
    every j in 0..numbers.size {
      every i in 0..j { numbers[i] < numbers[j] }
    }
  }
  claim every id, numbers in @change_numbers {
    every number in numbers { number < @changes.size and @changes[number].id == id }
  }
  claim every number, change in @changes {
    @change_numbers.get(change.id) is some(numbers) and numbers.has(number)
  }
  claim every change in @changes {
    change.recipe is none or (@collection.has(change.id) and names(@starting_pieces, change.id))
  }

pub fn Catalog.new(scenario: Scenario) -> Catalog {
  Catalog {
    originals: scenario.recipes,
    starting_pieces: scenario.layout.values().flat_map(pieces => pieces),
    collection: scenario.cluster.collection,
  }
}

pub fn Catalog.make(edit self, change: Change) {
  claim if fails { identical(self, old self) } else { @changes == old @changes + [change] }
  claim succeeds
    == if change.recipe is none {
      any recipe in revised(@originals, old @changes) { recipe.id == change.id }
    } else {
      names(@starting_pieces, change.id)
    }

  id = change.id
  if change.recipe is none {
    if @recipe(id, @changes.size) is none { fail Rejection.no_recipe }
  } else {
    if not @starting_pieces.any(piece => piece.has(id)) { fail Rejection.no_piece }
    @collection = Span { start: min(@collection.start, id), end: max(@collection.end, id + 1) }
  }

  @change_numbers.get_or_insert(id, []).push(@changes.size)
  @changes.push(change)
}

// Returns the recipe that had the id at that revision.
pub fn Catalog.recipe(self, id: Int, revision: Revision) -> Frozen<Recipe>? {
  require revision <= @changes.size
  claim every recipe: Frozen<Recipe> {
    (result == recipe)
      == (recipe.id == id and revised(@originals, @changes[..revision]).has(recipe))
  }

  proof one_machine.last_change_decides(@originals, @changes[..revision])
  if @change_numbers.get(id) is some(numbers) {
    made = numbers.partition_point(number => number < revision)
    if made > 0 {
      proof one_machine.finds_last_change(@changes[..revision], id, numbers[made - 1])
      return @changes[numbers[made - 1]].recipe
    }
  }

  original = try @originals.get(@originals.partition_point(recipe => recipe.id < id))
  if original.id == id { original } else { none }
}

// Returns all the recipes as they stood at that revision, in no special order.
pub fn Catalog.recipes(self, revision: Revision) -> List<Frozen<Recipe>> {
  require revision <= @changes.size
  claim has_distinct_ids(result)
  claim every recipe: Frozen<Recipe> {
    result.has(recipe) == revised(@originals, @changes[..revision]).has(recipe)
  }

  proof one_machine.last_change_decides(@originals, @changes[..revision])
  var recipes = @originals.filter(recipe => not @change_numbers.has(recipe.id))
  for id, _ in @change_numbers {
    invariant every recipe: Frozen<Recipe> {
      recipes.has(recipe)
        == (not _rest.has(recipe.id) and revised(@originals, @changes[..revision]).has(recipe))
    }

    if @recipe(id, revision) is some(recipe) { recipes.push(recipe) }
  }

  recipes
}

// What a search that begins now is about.
pub fn Catalog.scope(self) -> Scope {
  claim result.revision == @changes.size

  // So an answer that covers the collection leaves no recipe out.
  claim every recipe in revised(@originals, @changes) {
    result.collection.has(recipe.id) and not names(result.unused, recipe.id)
  }

  proof one_machine.last_change_decides(@originals, @changes)

  // Nothing can be posted between the pieces, so only the originals matter there.
  unused = unused_stretches(@collection, @starting_pieces, @originals)
  Scope { revision: @changes.size, collection: @collection, unused }
}

// Returns the stretches of the collection that are in no piece, and have no recipe.
fn unused_stretches(collection: Span, pieces: [Span], recipes: [Frozen<Recipe>]) -> List<Span> {
  proved require is_in_id_order(recipes)
  claim every recipe in recipes { not names(result, recipe.id) }
  claim every id: Int {
    if names(result, id) { collection.has(id) and not names(pieces, id) }
  }

  collection.without(pieces).filter(stretch => not has_recipe(stretch, recipes))
}

fn has_recipe(span: Span, recipes: [Frozen<Recipe>]) -> Bool {
  proved require is_in_id_order(recipes)
  claim result == any recipe in recipes { span.has(recipe.id) }

  first = recipes.partition_point(recipe => recipe.id < span.start)
  first < recipes.size and recipes[first].id < span.end
}
