import ./samples { SmallSpan, withdrawal }

test "a journal has the changes up to the first gap, however they're repeated and reordered" (
  batches: List<SmallSpan>,
) {
  made = List.filled_by(12, id => withdrawal(id))
  var journal = Journal(), has_come = List.filled(12, false)
  for batch in batches {
    (first, end) = (batch.span().start - 1, batch.span().end - 1)
    journal.record(first, made[first..end])
    for number in first..end { has_come[number] = true }
    expect journal.history.changes == made[..has_come.find(false) else 12]
  }
}
