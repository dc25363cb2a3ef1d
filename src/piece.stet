// One piece of the ingredient index: the recipes of a span, and which of them have each tag.
import unicode
import ./ranking { Hit, RecipeId, ranks_before }
import ./span { Span }

// Tags here and in a Query have been through `tag_of`.
pub data Recipe { id: RecipeId, title: Text, likes: Int, tags: List<Text> }

// Asks for the best `limit` of the recipes that have any of these tags.
pub data Query { tags: Set<Text>, limit: Size }

// How many recipes match a query, and the best of them in order.
pub data Matches { count: Int, best: List<Hit> }

// Japanese keyboards type the same word at full or half width, so width is ignored along with case.
pub fn tag_of(word: Str) -> Text { unicode.name_key(unicode.nfkc(word)) }

// Ids go up, so none is repeated.
pub spec fn is_in_id_order(recipes: [Frozen<Recipe>]) -> Bool {
  every j in 0..recipes.size {
    every i in 0..j { recipes[i].id < recipes[j].id }
  }
}

pub type Piece {
  pub readonly span: Span,
  recipes: List<Frozen<Recipe>>,
  // For each tag, the positions in `recipes` of those that have it, in the order of their ids.
  postings: Map<Text, List<Int>>,
}
  claim is_in_id_order(@recipes)

// Whether the piece has all of the catalog's recipes that are in its span, and nothing else.
pub spec fn Piece.is_from(self, catalog: [Frozen<Recipe>]) -> Bool {
  every recipe: Frozen<Recipe> {
    @recipes.has(recipe) == (catalog.has(recipe) and @span.has(recipe.id))
  }
}

// Indexes those of the recipes that are in the span.
pub fn Piece.new(span: Span, source: [Frozen<Recipe>]) -> Piece {
  proved require is_in_id_order(source)
  claim result.span == span and result.is_from(source)

  first = source.partition_point(recipe => recipe.id < span.start)
  end = source.partition_point(recipe => recipe.id < span.end)
  recipes = copy source[first..end]

  var postings = Map<Text, List<Int>>()
  for position, recipe in recipes {
    for tag in recipe.tags {
      edit positions = postings.get_or_insert(tag, [])
      if positions.last() != position { positions.push(position) }
    }
  }

  Piece { span, recipes, postings }
}

// Builds a smaller piece from part of this one.
pub fn Piece.cut(self, span: Span) -> Piece {
  require @span.encloses(span)
  claim result.span == span
  claim every catalog: [Frozen<Recipe>] {
    if @is_from(catalog) { result.is_from(catalog) }
  }

  Piece(span, @recipes)
}

// Searches only `span`, so that a large piece can stand in for a small one without counting the
// recipes that other pieces answer for.
pub fn Piece.search(self, span: Span, query: Query) -> Matches {
  require @span.encloses(span)

  var found = List<Int>()
  for tag in query.tags {
    positions = @postings.get(tag) else continue
    first = positions.partition_point(position => @recipes[position].id < span.start)
    end = positions.partition_point(position => @recipes[position].id < span.end)
    found.extend(positions[first..end])
  }

  // A recipe was found once for each tag that it has.
  found.sort()
  var hits = List<Hit>()
  for run in found.chunks_by(position => position) {
    recipe = @recipes[run[0]]
    hits.push(Hit { id: recipe.id, matched: run.size, likes: recipe.likes })
  }

  hits.sort_with((a, b) => ranks_before(a, b))
  Matches { count: hits.size, best: copy hits.first_items(query.limit) }
}
