// A search on one machine, which is what the nodes' answers are checked against. It reads every
// recipe, and on purpose shares no logic with the index, the ranking or the merge.
import ./piece { Matches, Query, Recipe }
import ./ranking { Hit }

// Searches the recipes whose ids pass `is_included`.
pub fn search(recipes: [Frozen<Recipe>], query: Query, is_included: fn(Int) -> Bool) -> Matches {
  var hits = List<Hit>()
  for recipe in recipes {
    matched = query.tags.count(tag => recipe.tags.has(tag))
    if matched > 0 and is_included(recipe.id) {
      hits.push(Hit { id: recipe.id, matched, likes: recipe.likes })
    }
  }

  hits.sort_by(hit => (-hit.matched, -hit.likes, hit.id))
  Matches { count: hits.size, best: copy hits.first_items(query.limit) }
}
