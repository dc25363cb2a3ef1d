import ./samples { SmallId, ids, posting, withdrawal }

// A catalog whose recipes are 3, 7 and 20.
fn catalog_with(pieces: Str) -> Catalog {
  recipes = [3, 7, 20].map(id => "recipe {id} | dish | 0 | rice\n").join("")
  layout = pieces.words().map(piece => "piece {piece} on a\n").join("")
  Catalog(scenario.parse("nodes a\n{recipes}{layout}"))
}

fn unused_with(pieces: Str) -> Text { "{catalog_with(pieces).scope().unused}" }

test unused_with {
  "3-3 7-7 20-20"       => "[4-6, 8-19]"
  "20-20 10-11 1-8 2-4" => "[9-9, 12-19]"
  "3-3 20-20"           => "[]"
  "3-6 9-9 20-20"       => "[10-19]"
  "3-10 11-20"          => "[]"
  "0-0 2-20 25-30"      => "[]"
  "5-5 7-18"            => "[6-6]"
  ""                    => "[]"
}

test "a post needs a starting piece, and a withdrawal needs a recipe" {
  var catalog = catalog_with("1-4 10-30")
  expect catalog.make(posting(each(0, 5, 7, 31), 0, [])) fails :no_piece
  expect catalog.make(withdrawal(each(2, 9, 21))) fails :no_recipe
  expect catalog.scope() == Scope { collection: ids(3, 20) }
  catalog.make(withdrawal(7))
  expect catalog.make(withdrawal(7)) fails :no_recipe
}

test "the collection and its unused ids go by every id that has had a recipe" {
  var catalog = catalog_with("0-0 3-3 20-20 25-30")
  for id in [0, 27] { catalog.make(posting(id, 0, [])) }
  for id in [0, 7, 27] { catalog.make(withdrawal(id)) }
  expect catalog.scope()
    == Scope { revision: 5, collection: ids(0, 27), unused: [ids(1, 2), ids(21, 24)] }
}

test "the catalog remembers each recipe as it was at every revision" (
  steps: List<(SmallId, Bool)>,
) {
  var catalog = catalog_with("1-20")
  var current = Map.of(catalog.originals, recipe => (Int(recipe.id), recipe))
  var moments: List<Map<Int, Frozen<Recipe>>> = [current]
  for likes, (id, is_post) in steps {
    change = if is_post { posting(id, likes, []) } else { withdrawal(id) }
    if change.recipe is some(recipe) {
      current[id] = recipe
    } else if current.swap_remove(id) is none {
      expect catalog.make(change) fails :no_recipe
      continue
    }

    catalog.make(change)
    moments.push(current)
  }

  for revision, recipes in moments {
    expect catalog.recipes(revision).sorted_by(recipe => recipe.id)
      == recipes.values().sorted_by(recipe => recipe.id)
    for id in 0..=21 { expect catalog.recipe(id, revision) == recipes.get(id) }
  }
}
