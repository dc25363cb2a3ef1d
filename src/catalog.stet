// The site's own record of its recipes. It isn't a node, never fails and answers no searches.
import ./piece { Recipe, is_in_id_order }
import ./protocol { Scope }
import ./scenario { Scenario }
import ./span { Span, names }

pub type Catalog {
  pub readonly originals: List<Frozen<Recipe>>,
  starting_pieces: List<Span>,
  collection: Span,
}
  claim is_in_id_order(@originals)
  claim every recipe in @originals { @collection.has(recipe.id) }

pub fn Catalog.new(scenario: Scenario) -> Catalog {
  Catalog {
    originals: scenario.recipes,
    starting_pieces: scenario.layout.values().flat_map(pieces => pieces),
    collection: scenario.cluster.collection,
  }
}

// What a search that begins now is about.
pub fn Catalog.scope(self) -> Scope {
  // So an answer that covers the collection leaves no recipe out.
  claim every recipe in @originals {
    result.collection.has(recipe.id) and not names(result.unused, recipe.id)
  }

  unused = unused_stretches(@collection, @starting_pieces, @originals)
  Scope { collection: @collection, unused }
}

// Returns the stretches of the collection that are in no piece, and have no recipe.
fn unused_stretches(collection: Span, pieces: [Span], recipes: [Frozen<Recipe>]) -> List<Span> {
  proved require is_in_id_order(recipes)
  claim every recipe in recipes { not names(result, recipe.id) }
  claim every id: Int {
    if names(result, id) { collection.has(id) and not names(pieces, id) }
  }

  collection.without(pieces).filter(stretch => not has_recipe(stretch, recipes))
}

fn has_recipe(span: Span, recipes: [Frozen<Recipe>]) -> Bool {
  proved require is_in_id_order(recipes)
  claim result == any recipe in recipes { span.has(recipe.id) }

  first = recipes.partition_point(recipe => recipe.id < span.start)
  first < recipes.size and recipes[first].id < span.end
}
