import ./samples { busy_case }

test "a skill turns up in other skills' cases once she has met it, and not before" {
  var progress = Progress()
  progress.note_mistake(:breaks_paid)
  last = busy_case(:raise_ignored)
  weeks = List.filled_by(20, seed => last.next(seed, progress, [last.plan]).week)
  expect weeks.any(week => week.raise is not none) and weeks.any(week => week.raise is none)
  expect weeks.all(week => week.receipts == 0)
}
