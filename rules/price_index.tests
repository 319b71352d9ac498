// Returns the figure that's out in each of eight weeks, if the level rises by a point a week.
fn figures(first_week: Size, every_weeks: Size, delay_weeks: Size) -> List<Figure> {
  surveys = Calendar { first_week, every_weeks }
  var index = PriceIndex.new(IndexSchedule { surveys, delay_weeks }), seen = List<Figure>()
  for week in 1..=8 {
    level = Percent.units(whole + week * 100)
    seen.push(index.latest_figure(level))
    index.end_week(level)
  }

  seen
}

test "a figure comes out after the delay, and stands until the next" {
  levels = figures(2, 3, 2).map(figure => figure.level.to_int(:floor))
  expect levels == [100, 100, 100, 102, 102, 102, 105, 105]
}

test "with no delay, a figure comes out in the week that it measures" {
  expect figures(1, 1, 0)[7] == Figure { measured_week: 8, level: 108 }
}

test "a delay can be longer than the time between surveys" {
  expect figures(1, 1, 5).map(figure => Int(figure.measured_week)) == [0, 0, 0, 0, 0, 1, 2, 3]
}

test "a level is rounded to the nearest hundredth of a point" {
  expect level_of(500, 300) == 166.67
  expect level_of(400, 300) == 133.33
}
