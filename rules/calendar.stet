// The weeks in which something happens.

// A count of weeks, or a week's number. Week 0 is the opening, and the first step runs week 1.
pub type Weeks = Size where it >= 1

// The weeks `first_week`, `first_week + every_weeks`, `first_week + 2 * every_weeks` and so on.
pub data Calendar {
  // The number of the week with the first date. The first step runs week 1.
  first_week: Weeks,
  // The number of weeks from one date to the next, so 1 is every week.
  every_weeks: Weeks,
}

pub fn Calendar.includes(self, week: Int) -> Bool {
  claim result == (week >= @first_week and (week - @first_week) % @every_weeks == 0)

  @latest_by(week) == week
}

// Returns the last date that isn't after `week`, or none if the first is still to come.
pub fn Calendar.latest_by(self, week: Int) -> Int? {
  claim (result is none) == (week < @first_week)
  claim if result is some(date) {
    @first_week <= date <= week < date + @every_weeks and (date - @first_week) % @every_weeks == 0
  }

  if week < @first_week { return none }
  week - (week - @first_week) % @every_weeks
}

// Returns how long it is from `week` to the first date after it.
pub fn Calendar.weeks_to_next(self, week: Size) -> Weeks {
  claim @includes(week + result)
  claim every between in week + 1..week + result { not @includes(between) }

  latest = @latest_by(week) else return @first_week - week
  latest + @every_weeks - week
}
