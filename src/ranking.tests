fn hit(id: RecipeId, matched: Int, likes: Int) -> Hit { Hit { id, matched, likes } }

test "more tags come first, then more likes, then the lower id" {
  expect ranks_before(hit(9, 2, 0), hit(1, 1, 500))
  expect ranks_before(hit(9, 1, 6), hit(1, 1, 5))
  expect ranks_before(hit(1, 1, 5), hit(9, 1, 5))
  expect not ranks_before(hit(1, 1, 5), hit(1, 1, 5))
}

test "merging interleaves two lists, and stops at the limit" {
  a = [hit(1, 2, 0), hit(2, 1, 7), hit(3, 1, 0)]
  b = [hit(4, 1, 9), hit(5, 1, 7)]
  expect merge(a, b, 9).map(found => found.id) == [1, 4, 2, 5, 3]
  expect merge(a, b, 2).map(found => found.id) == [1, 4]
  expect merge([], b, 9).map(found => found.id) == [4, 5]
  expect merge(a, b, 0).is_empty()
}
