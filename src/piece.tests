import ./one_machine
import ./samples { SmallSpan, ids, query_for, twelve_recipes }

test "a large piece answers for just the span that it's asked about" {
  piece = Piece(ids(1, 12), twelve_recipes())
  matches = piece.search(ids(3, 8), query_for(["egg", "rice", "miso"], 4))
  expect matches.count == 6
  expect matches.best.map(hit => (hit.id, hit.matched)) == [(8, 2), (4, 2), (6, 2), (5, 1)]
}

test "tags are compared without regard to width or case" {
  expect tag_of("ｷｬﾍﾞﾂ") == tag_of("キャベツ")
  expect tag_of("ＴＯＦＵ") == tag_of("tofu")
  expect tag_of("かき") != tag_of("かぎ")
}

type Tag = egg | leek | miso
type Few = Int where 0 <= it <= 3
data Dish { likes: Few, tags: List<Tag> }

test "a piece agrees with one machine" (
  dishes: List<Dish>,
  asked: SmallSpan,
  tags: List<Tag>,
  limit: Few,
) {
  recipes = List.filled_by(dishes.size, id => {
    dish = dishes[id]
    Frozen.of(Recipe { id, title: "", likes: dish.likes, tags: dish.tags.map(tag => "{tag.name}") })
  })

  query = query_for(tags.map(tag => "{tag.name}"), limit)
  span = asked.span()
  expected = one_machine.search(recipes, query, id => span.start <= id < span.end)
  piece = Piece(ids(1, 12), recipes)
  expect piece.search(span, query) == expected
  expect piece.cut(span).search(span, query) == expected
}
