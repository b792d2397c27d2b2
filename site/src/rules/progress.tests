test "two unaided cases master a skill, if one is a repair" {
  (first, second) = each((true, true), (true, false), (false, true))
  var progress = Progress()
  progress.note_unaided(:raise_all_week, first)
  expect progress.standing(:raises).marks == 1 and progress.mastered_count() == 0
  progress.note_unaided(:raise_ignored, second)
  expect progress.standing(:raises) == :mastered and progress.mastered_count() == 1
}

test "calling every payslip correct masters nothing" {
  var progress = Progress()
  for _ in 0..5 { progress.note_unaided(:raise_all_week, false) }
  expect progress.standing(:raises) == :passed_one
}

test "a mistake takes away that skill's marks, and no other's" {
  var progress = Progress()
  progress.note_unaided(:raise_all_week, true)
  progress.note_unaided(:raise_all_week, true)
  progress.note_unaided(:breaks_paid, true)
  progress.note_mistake(:raise_ignored)
  expect progress.standing(:raises) == :unproven and progress.standing(:hours) == :repaired_one
}

test "marks begin again only once every mistake in the skill is put right" {
  var progress = Progress()
  progress.note_mistake(:raise_ignored)
  progress.note_mistake(:raise_all_week)
  progress.note_mistake(:raise_ignored)
  expect progress.follow_ups == [:raise_all_week, :raise_ignored]

  progress.note_unaided(:raise_ignored, true)
  expect progress.standing(:raises) == :unproven
  progress.note_unaided(:raise_all_week, true)
  expect progress.standing(:raises) == :repaired_one and progress.follow_ups.is_empty()
}

test "a save that has marks beside an open mistake is refused" {
  saved = `{"standings": [["sundays", "mastered"]], "follow_ups": ["MIXUP"]}`
  expect json.try_decode<Progress>(saved.replace("MIXUP", "breaks_paid")) is not none
  expect json.try_decode<Progress>(saved.replace("MIXUP", "sunday_as_weekday")) is none
}
