part of piece

spec fn indexes(by_tag: TagIndex, recipes: [Frozen<Recipe>]) -> Bool {
  (every _, positions in by_tag { is_rising(positions) }) and every tag: Text {
    every position: Int {
      is_listed(by_tag, tag, position) == has_tag(recipes, position, tag)
    }
  }
}

spec fn is_listed(by_tag: TagIndex, tag: Str, position: Int) -> Bool {
  by_tag.get(tag) is some(positions) and positions.has(position)
}

spec fn has_tag(recipes: [Frozen<Recipe>], position: Int, tag: Str) -> Bool {
  0 <= position < recipes.size and recipes[position].tags.has(tag)
}

spec fn is_rising(positions: [Int]) -> Bool {
  every j in 0..positions.size {
    every i in 0..j { positions[i] < positions[j] }
  }
}

spec fn is_inside(recipes: [Frozen<Recipe>], position: Int, span: Span) -> Bool {
  0 <= position < recipes.size and span.has(recipes[position].id)
}

spec fn is_revised_match(
  hit: Hit,
  originals: [Frozen<Recipe>],
  changes: [Change],
  query: Query,
) -> Bool {
  change = last_change(changes, hit.id) else return is_match(hit, originals, query)
  recipe = change.recipe else return false
  hit.matched > 0 and hit.likes == recipe.likes and hit.matched == tags_matched(recipe, query)
}

spec fn are_distinct(hits: [Hit]) -> Bool {
  every j in 0..hits.size {
    every i in 0..j { hits[i].id != hits[j].id }
  }
}

// A sorted list has one run for each of its items, as long as the number of times that it's there.
proof fn runs_count_each_position(found: [Int]) {
  require every j in 0..found.size {
    every i in 0..j { found[i] <= found[j] }
  }

  spec runs = found.chunks_by(position => position)
  claim every run in runs { found.has(run[0]) and run.size == found.count_of(run[0]) }
  claim every position in found {
    any run in runs { run[0] == position }
  }

  claim every j in 0..runs.size {
    every i in 0..j { runs[i][0] < runs[j][0] }
  }

  decreases found.size

  if found.size > 0 {
    first = runs[0]
    rest = found[first.size..]
    prove found == first + rest
    prove runs == [first] + rest.chunks_by(position => position)
    prove every position in first { position == found[0] }
    prove every position in rest { position > found[0] }
    runs_count_each_position(rest)
    prove first.count_of(found[0]) == first.size
    prove every position in rest {
      first.count_of(position) == 0 and found.count_of(position) == rest.count_of(position)
    }
  }
}

// Recipes never tie, so there's only one way to rank a span's matches.
proof fn ranks_as_one_machine(
  piece: Piece,
  span: Span,
  query: Query,
  changes: [Change],
  hits: [Hit],
  originals: [Frozen<Recipe>],
  everything: [Hit],
) {
  require piece.is_from(originals), piece.span.encloses(span)
  require ranks_all(everything, revised(originals, changes), query)
  require is_ranked(hits)
  require every hit: Hit {
    hits.has(hit) == (span.has(hit.id) and is_revised_match(hit, piece.recipes, changes, query))
  }

  spec expected = everything.filter(hit => span.has(hit.id))
  claim hits == expected

  one_machine.last_change_decides(originals, changes)
  prove every hit: Hit {
    if span.has(hit.id) {
      is_revised_match(hit, piece.recipes, changes, query)
        == is_match(hit, revised(originals, changes), query)
    }
  }

  same_members_sorted(hits, expected, (a, b) => ranks_before(a, b))
}
