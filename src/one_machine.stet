// A search on one machine, which is what the nodes' answers are checked against. It reads every
// recipe, and on purpose shares no logic with the index, the ranking or the merge.
import ./piece { Change, Matches, Query, Recipe, is_in_id_order }
import ./ranking { Hit, is_ranked }
import ./span { Span }

// The recipes as they stand once the changes have been made, one after another.
pub spec fn revised(originals: [Frozen<Recipe>], changes: [Change]) -> [Frozen<Recipe>] {
  last = changes.last() else return originals
  others = revised(originals, changes[..changes.size - 1]).filter(recipe => recipe.id != last.id)
  if last.recipe is some(posted) { others + [posted] } else { others }
}

pub spec fn last_change(changes: [Change], id: Int) -> Change? {
  claim if result is some(change) { change.id == id and changes.has(change) }

  last = try changes.last()
  if last.id == id { last } else { last_change(changes[..changes.size - 1], id) }
}

// The number is that of the id's last change, or -1 if it has had none.
pub proof fn finds_last_change(changes: [Change], id: Int, number: Int) {
  require -1 <= number < changes.size, number == -1 or changes[number].id == id
  require every later in number + 1..changes.size { changes[later].id != id }
  claim last_change(changes, id) == changes.get(number)
  decreases changes.size

  if number < changes.size - 1 { finds_last_change(changes[..changes.size - 1], id, number) }
}

// Only an id's last change counts. So a withdrawn recipe stays gone until it's posted again, and an
// edit is never lost.
pub proof fn last_change_decides(originals: [Frozen<Recipe>], changes: [Change]) {
  claim every recipe: Frozen<Recipe> {
    revised(originals, changes).has(recipe) == match last_change(changes, recipe.id) {
      some(change) => change.recipe == recipe
      none => originals.has(recipe)
    }
  }

  decreases changes.size

  if changes.size > 0 { last_change_decides(originals, changes[..changes.size - 1]) }
}

pub spec fn has_distinct_ids(recipes: [Frozen<Recipe>]) -> Bool {
  every j in 0..recipes.size {
    every i in 0..j { recipes[i].id != recipes[j].id }
  }
}

pub proof fn ids_stay_distinct(originals: [Frozen<Recipe>], changes: [Change]) {
  require is_in_id_order(originals)
  claim has_distinct_ids(revised(originals, changes))
  decreases changes.size

  if changes.size > 0 { ids_stay_distinct(originals, changes[..changes.size - 1]) }
}

// Returns the recipes as they stand after the changes, in no special order. Only tests call this,
// as their model of what the changes do. `--check` gets its recipes from the catalog.
pub fn recipes_after(originals: [Frozen<Recipe>], changes: [Change]) -> List<Frozen<Recipe>> {
  claim every recipe: Frozen<Recipe> {
    result.has(recipe) == revised(originals, changes).has(recipe)
  }

  claim if is_in_id_order(originals) { has_distinct_ids(result) }

  proof last_change_decides(originals, changes)
  var recipes = List<Frozen<Recipe>>(), changed = Set<Int>()
  for at, change in reverse changes {
    invariant has_distinct_ids(recipes)
    invariant every id: Int {
      if changed.has(id) {
        last_change(changes, id) is not none
      } else {
        last_change(changes, id) == last_change(changes[..at], id)
      }
    }

    invariant every recipe: Frozen<Recipe> {
      recipes.has(recipe)
        == (changed.has(recipe.id) and last_change(changes, recipe.id)?.recipe == recipe)
    }

    if changed.add(change.id) and change.recipe is some(posted) { recipes.push(posted) }
  }

  originals.filter(recipe => not changed.has(recipe.id)) + recipes
}

// How many of the query's tags the recipe has.
pub spec fn tags_matched(recipe: Frozen<Recipe>, query: Query) -> Int {
  query.tags.keys().count(tag => recipe.tags.has(tag))
}

// Whether the hit stands for one of the recipes, and that has any of the query's tags.
pub spec fn is_match(hit: Hit, recipes: [Frozen<Recipe>], query: Query) -> Bool {
  hit.matched > 0 and any recipe in recipes {
    hit.id == recipe.id and hit.likes == recipe.likes and hit.matched == tags_matched(recipe, query)
  }
}

// Whether these are all of the matches, each once, and best first.
pub spec fn ranks_all(hits: [Hit], recipes: [Frozen<Recipe>], query: Query) -> Bool {
  is_ranked(hits) and every hit: Hit { hits.has(hit) == is_match(hit, recipes, query) }
}

pub fn all_matches(recipes: [Frozen<Recipe>], query: Query) -> List<Hit> {
  claim if has_distinct_ids(recipes) { ranks_all(result, recipes, query) }

  var hits = List<Hit>()
  for at, recipe in recipes {
    invariant every hit: Hit { hits.has(hit) == is_match(hit, recipes[..at], query) }
    invariant if has_distinct_ids(recipes) {
      every j in 0..hits.size {
        every i in 0..j { hits[i].id != hits[j].id }
      }
    }

    matched = query.tags.count(tag => recipe.tags.has(tag))
    if matched > 0 {
      hits.push(Hit { id: recipe.id, matched, likes: recipe.likes })
    }
  }

  hits.sort_by(hit => (-hit.matched, -hit.likes, hit.id))
  hits
}

// Searches the recipes whose ids pass `is_included`.
pub fn search(recipes: [Frozen<Recipe>], query: Query, is_included: fn(Int) -> Bool) -> Matches {
  var hits = all_matches(recipes, query)
  hits.retain(hit => is_included(hit.id))
  Matches { count: hits.size, best: copy hits.first_items(query.limit) }
}

// Whether these are the count and the best `limit` of the ranked hits.
pub spec fn sums_up(matches: Matches, hits: [Hit], limit: Int) -> Bool {
  matches.count == hits.size and matches.best == ranking.top(hits, limit)
}

// Whether these are the count and the best of what one machine finds in the span.
pub spec fn is_right(
  matches: Matches,
  span: Span,
  recipes: [Frozen<Recipe>],
  query: Query,
) -> Bool {
  every everything: [Hit] {
    if ranks_all(everything, recipes, query) {
      sums_up(matches, everything.filter(hit => span.has(hit.id)), query.limit)
    }
  }
}
