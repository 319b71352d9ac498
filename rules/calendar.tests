const quarterly = Calendar { first_week: 20, every_weeks: 13 }

test "dates begin at the first week, even if that's more than a period away" {
  dates = List.filled_by(50, week => week).filter(week => quarterly.includes(week))
  expect dates == [20, 33, 46]
}

test "the latest date may be this week" {
  expect quarterly.latest_by(19) is none
  expect quarterly.latest_by(32) == 20
  expect quarterly.latest_by(33) == 33
}

test "the next date is never this week" {
  expect quarterly.weeks_to_next(1) == 19
  expect quarterly.weeks_to_next(32) == 1
  expect quarterly.weeks_to_next(33) == 13
}
