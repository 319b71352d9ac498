// Measures prices, and holds each figure back until it's due to be published.

import ./amounts { Cents, Percent, Price, divide_to_nearest, whole }
import ./calendar { Calendar }

// The cost of the index's basket, as a percentage of what it cost at the opening. The upper limit
// is the most that two amounts of money can differ by.
pub type Level = Percent where 0 <= it <= 10_000_000_000_000_000

pub const opening_level: Level = 100

// When the price index is measured, and how long each figure takes to come out.
pub data IndexSchedule {
  // The weeks in which prices are measured.
  surveys: Calendar,
  // The number of weeks from a survey until its figure is published. With 0, contracts can use it
  // in the same week.
  delay_weeks: Size,
}

// One published figure of the price index.
pub data Figure {
  // The week whose prices it measures. Week 0 is the opening, which is known from the start.
  measured_week: Size,
  // What all the shopping lists cost that week, as a percentage of their cost at the opening. So
  // 130 means that prices have risen by 30%.
  level: Level,
}

// The levels are private, so that other code can only get one by way of `latest_figure`.
pub type PriceIndex {
  pub readonly schedule: IndexSchedule,
  // The level in each week that has ended, whether it was surveyed or not.
  levels: List<Level>,
}
  claim @levels.size >= 1 and @levels[0] == opening_level

pub spec fn PriceIndex.history(self) -> [Level] { @levels }

// The level in the last week that has ended, which may not have been published yet.
pub spec fn PriceIndex.current_level(self) -> Level { @levels[@levels.size - 1] }

pub spec fn IndexSchedule.has_published(self, measured_week: Int, by_week: Int) -> Bool {
  since_first = measured_week - @surveys.first_week
  is_survey = since_first >= 0 and since_first % @surveys.every_weeks == 0
  measured_week == 0 or (is_survey and measured_week + @delay_weeks <= by_week)
}

pub fn PriceIndex.new(schedule: IndexSchedule) -> PriceIndex {
  claim result.schedule == schedule and result.history() == [opening_level]

  PriceIndex { schedule, levels: [opening_level] }
}

// Returns the number of the week that hasn't been recorded yet.
pub fn PriceIndex.this_week(self) -> Size {
  claim result == @history().size

  @levels.size
}

// Returns the newest figure that's out this week. It's this week's own only if there's no delay.
pub fn PriceIndex.latest_figure(self, level_now: Level) -> Figure {
  spec week = @history().size

  claim @schedule.has_published(result.measured_week, week)
  claim result.level == (@history() + [level_now])[result.measured_week]
  claim every later: Int {
    later <= result.measured_week or not @schedule.has_published(later, week)
  }

  measured_week = @schedule.surveys.latest_by(@this_week() - @schedule.delay_weeks) else 0
  level = if measured_week == @this_week() { level_now } else { @levels[measured_week] }
  Figure { measured_week, level }
}

pub fn PriceIndex.end_week(edit self, level: Level) {
  claim @history() == (old self).history() + [level] and @schedule == old @schedule

  @levels.push(level)
}

pub fn level_of(basket_cost: Cents, opening_cost: Price) -> Level {
  claim -opening_cost < 2 * (result.units * opening_cost - basket_cost * whole) <= opening_cost
  claim if basket_cost == opening_cost { result == opening_level }

  Percent.units(Int(divide_to_nearest(basket_cost * whole, opening_cost)))
}
