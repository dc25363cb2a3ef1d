// One piece of the ingredient index: the recipes of a span, and which of them have each tag.
//
// A piece has the recipes as they were when the run began, and is searched together with the
// changes since. So it's never out of date itself, wherever it has been.
import unicode
import ./history { History }
import ./one_machine { is_match, is_right, last_change, ranks_all, revised, tags_matched }
import ./protocol { Revision }
import ./ranking { Hit, RecipeId, is_ranked, ranks_before }
import ./span { Span }

part proofs/piece

// Tags here and in a Query have been through `tag_of`.
pub data Recipe { id: RecipeId, title: Text, likes: Int, tags: List<Text> }

// From now on the id has this recipe, or none if it's withdrawn.
pub data Change { id: RecipeId, recipe: Frozen<Recipe>? } where (recipe?.id else id) == id

// Asks for the best `limit` of the recipes that have any of these tags.
pub data Query { tags: Set<Text>, limit: Size }

// How many recipes match a query, and the best of them in order.
pub data Matches { count: Int, best: List<Hit> }

// Japanese keyboards type the same word at full or half width, so width is ignored along with case.
pub fn tag_of(word: Str) -> Text { unicode.name_key(unicode.nfkc(word)) }

// Ids go up, so none is repeated.
pub spec fn is_in_id_order(recipes: [Frozen<Recipe>]) -> Bool {
  every j in 0..recipes.size {
    every i in 0..j { recipes[i].id < recipes[j].id }
  }
}

pub type Piece { pub readonly span: Span, recipes: List<Frozen<Recipe>>, by_tag: TagIndex }
  claim is_in_id_order(@recipes)
  claim indexes(@by_tag, @recipes)

// For each tag, the positions of the recipes that have it, in order.
type TagIndex = Map<Text, List<Int>>

// Whether the piece has all of the originals that are in its span, and nothing else. Those are the
// recipes that the run began with.
pub spec fn Piece.is_from(self, originals: [Frozen<Recipe>]) -> Bool {
  opaque

  every recipe: Frozen<Recipe> {
    @recipes.has(recipe) == (originals.has(recipe) and @span.has(recipe.id))
  }
}

// Indexes those of the recipes that are in the span.
pub fn Piece.new(span: Span, source: [Frozen<Recipe>]) -> Piece {
  proved require is_in_id_order(source)
  claim result.span == span and result.is_from(source)

  first = source.partition_point(recipe => recipe.id < span.start)
  end = source.partition_point(recipe => recipe.id < span.end)
  recipes = copy source[first..end]
  by_tag = index_tags(recipes)
  Piece { span, recipes, by_tag }
}

fn index_tags(recipes: [Frozen<Recipe>]) -> TagIndex {
  claim indexes(result, recipes)

  var by_tag: TagIndex = Map()
  for position, recipe in recipes {
    for at, tag in recipe.tags {
      invariant every other: Text {
        every listed: Int {
          is_listed(by_tag, other, listed)
            == (has_tag(recipes[..position], listed, other)
              or (listed == position and recipe.tags[..at].has(other)))
        }
      }

      add_position(edit by_tag, tag, position)
    }
  }

  by_tag
}

// A recipe may have a tag twice, but is listed once.
fn add_position(edit by_tag: TagIndex, tag: Str, position: Int) {
  proved require every _, positions in by_tag { is_rising(positions) }
  proved require every listed: Int { not is_listed(by_tag, tag, listed) or listed <= position }
  claim every _, positions in by_tag { is_rising(positions) }
  claim every other: Text {
    every listed: Int {
      is_listed(by_tag, other, listed)
        == (is_listed(old by_tag, other, listed) or (other == tag and listed == position))
    }
  }

  edit positions = by_tag.get_or_insert(tag, [])
  if positions.last() != position { positions.push(position) }
}

// Builds a smaller piece from part of this one.
pub fn Piece.cut(self, span: Span) -> Piece {
  require @span.encloses(span)
  claim result.span == span
  claim every originals: [Frozen<Recipe>] {
    if @is_from(originals) { result.is_from(originals) }
  }

  Piece(span, @recipes)
}

// Searches only `span`, so that a large piece can stand in for a small one without counting the
// recipes that other pieces answer for. It finds them as they stood at the revision.
pub fn Piece.search(
  self,
  span: Span,
  query: Query,
  history: History,
  revision: Revision,
) -> Matches {
  require @span.encloses(span), revision <= history.changes.size
  spec changes = history.changes[..revision]
  claim every originals: [Frozen<Recipe>] {
    if @is_from(originals) { is_right(result, span, revised(originals, changes), query) }
  }

  var hits = @revised_hits(span, query, history, revision)
  hits.sort_with((a, b) => ranks_before(a, b))
  prove every originals: [Frozen<Recipe>] {
    every everything: [Hit] {
      if @is_from(originals) and ranks_all(everything, revised(originals, changes), query) {
        hits == everything.filter(hit => span.has(hit.id))
      }
    }
  } by {
    ranks_as_one_machine(self, span, query, changes, hits, originals, everything)
  }

  Matches { count: hits.size, best: copy hits.first_items(query.limit) }
}

// The index answers for the recipes that never changed, and the rest are read one by one.
fn Piece.revised_hits(
  self,
  span: Span,
  query: Query,
  history: History,
  revision: Revision,
) -> List<Hit> {
  require revision <= history.changes.size
  spec changes = history.changes[..revision]
  claim every hit: Hit {
    result.has(hit) == (span.has(hit.id) and is_revised_match(hit, @recipes, changes, query))
  }

  claim are_distinct(result)

  var hits = @hits(span, query)
  if revision == 0 { return hits }

  hits.retain(hit => not history.has_changed(hit.id, revision))
  posts = history.candidates(span, query.tags.keys(), revision)
  for at, change in posts {
    invariant are_distinct(hits)
    invariant every hit: Hit {
      hits.has(hit)
        == (span.has(hit.id)
          and (every later in posts[at..] { later.id != hit.id })
          and is_revised_match(hit, @recipes, changes, query))
    }

    recipe = change.recipe else continue
    matched = query.tags.count(tag => recipe.tags.has(tag))
    if matched > 0 {
      hits.push(Hit { id: recipe.id, matched, likes: recipe.likes })
    }
  }

  hits
}

// Returns the span's matches before any change, in the order of their ids.
fn Piece.hits(self, span: Span, query: Query) -> List<Hit> {
  claim every hit: Hit {
    result.has(hit) == (span.has(hit.id) and is_match(hit, @recipes, query))
  }

  claim every j in 0..result.size {
    every i in 0..j { result[i].id < result[j].id }
  }

  var found = @positions_of_tags(span, query)
  spec unsorted = found
  found.sort()
  prove every position: Int { found.count_of(position) == unsorted.count_of(position) } by {
    permutation_count_of(found, unsorted, position)
  }

  runs = found.chunks_by(position => position)
  proof runs_count_each_position(found)
  runs.map(run => {
    recipe = @recipes[run[0]]
    Hit { id: recipe.id, matched: run.size, likes: recipe.likes }
  })
}

// Returns the position of each of the span's recipes, once for each of the query's tags that it
// has.
fn Piece.positions_of_tags(self, span: Span, query: Query) -> List<Int> {
  claim every position in result { is_inside(@recipes, position, span) }
  claim every position, recipe in @recipes {
    if span.has(recipe.id) { result.count_of(position) == tags_matched(recipe, query) }
  }

  var found = List<Int>()
  tags = query.tags.keys()
  for at, tag in tags {
    invariant every position, recipe in @recipes {
      if span.has(recipe.id) {
        found.count_of(position) == tags[..at].count(done => recipe.tags.has(done))
      }
    }

    found.extend(@positions_of_tag(tag, span))
  }

  found
}

// Returns the positions of the span's recipes that have the tag.
fn Piece.positions_of_tag(self, tag: Str, span: Span) -> [Int] {
  from self

  claim is_rising(result)
  claim every position: Int {
    result.has(position)
      == (is_inside(@recipes, position, span) and has_tag(@recipes, position, tag))
  }

  positions = @by_tag.get(tag) else return []
  first = positions.partition_point(position => @recipes[position].id < span.start)
  end = positions.partition_point(position => @recipes[position].id < span.end)
  positions[first..end]
}
