import ./one_machine
import ./samples { SmallId, SmallSpan, ids, posting, query_for, twelve_recipes, withdrawal }

fn history_of(changes: [Change]) -> History {
  var history = History()
  for change in changes { history.add(change) }
  history
}

test "a large piece answers for just the span that it's asked about" {
  piece = Piece(ids(1, 12), twelve_recipes())
  matches = piece.search(ids(3, 8), query_for(["egg", "rice", "miso"], 4), History(), 0)
  expect matches.count == 6
  expect matches.best.map(hit => (hit.id, hit.matched)) == [(8, 2), (4, 2), (6, 2), (5, 1)]
}

test "a search goes by the last change to each recipe of its span" {
  changes = [
    withdrawal(2),
    posting(3, 50, ["egg"]),
    posting(4, 60, ["rice"]),
    withdrawal(6),
    posting(6, 9, ["egg"]),
    posting(3, 5, ["egg", "egg"]),
    posting(9, 70, ["egg"]),
  ]
  matches = Piece(ids(1, 12), twelve_recipes())
    .search(ids(1, 8), query_for(["egg"], 9), history_of(changes), changes.size)
  expect matches.count == 3
  expect matches.best.map(hit => (hit.id, hit.likes)) == [(6, 9), (3, 5), (8, 2)]
}

test "tags are compared without regard to width or case" {
  expect tag_of("ｷｬﾍﾞﾂ") == tag_of("キャベツ")
  expect tag_of("ＴＯＦＵ") == tag_of("tofu")
  expect tag_of("かき") != tag_of("かぎ")
}

type Tag = egg | leek | miso
type Few = Int where 0 <= it <= 3
data Dish { likes: Few, tags: List<Tag> }

test "a piece agrees with one machine, before and after each change" (
  dishes: List<Dish>,
  edits: List<(SmallId, Dish?)>,
  asked: SmallSpan,
  tags: List<Tag>,
  limit: Few,
) {
  recipes = List.filled_by(dishes.size, id => {
    dish = dishes[id]
    Frozen.of(Recipe { id, title: "", likes: dish.likes, tags: dish.tags.map(tag => "{tag.name}") })
  })

  changes = edits.map(((id, posted)) => match posted {
    some(dish) => posting(id, dish.likes, dish.tags.map(tag => "{tag.name}"))
    none => withdrawal(id)
  })

  query = query_for(tags.map(tag => "{tag.name}"), limit)
  span = asked.span()
  piece = Piece(ids(1, 12), recipes)
  history = history_of(changes)
  for count in 0..=changes.size {
    made = changes[..count]
    current = one_machine.recipes_after(recipes, made)
    expected = one_machine.search(current, query, id => span.start <= id < span.end)
    expect piece.search(span, query, history, count) == expected
    expect piece.cut(span).search(span, query, history, count) == expected
  }
}
