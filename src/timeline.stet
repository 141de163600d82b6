// An amount of money for each day. Only the days on which the amount changes are stored, so what a
// loan costs depends on how many of those there are, and not on how long it lasts.
import ./units { Day, Days, Money }

// The amount holds from this day until the next step.
data Step { from: Int, amount: Money }

// The amount is 0 before the first step.
pub type Timeline { steps: List<Step> }
  claim every j in 0..@steps.size {
    every i in 0..j { @steps[i].from < @steps[j].from }
  }

// Days that all have the same amount.
pub data Period { days: Days, amount: Money }

spec fn amount_on(steps: [Step], day: Int) -> Int {
  if steps.find_last_where(step => step.from <= day) is some(at) {
    steps[at].amount.units
  } else {
    0
  }
}

// The day's amount, in hundredths.
pub spec fn Timeline.on(self, day: Int) -> Int { amount_on(@steps, day) }

pub fn Timeline.new() -> Timeline {
  claim every day: Int { result.on(day) == 0 }

  Timeline { steps: [] }
}

// Adds the amount to each of the days.
pub fn Timeline.add(edit self, days: Days, amount: Money) {
  proved require every day in days.first..=days.last { @on(day) + amount.units <= Int.max_value() }

  claim never panics
  claim every day: Int {
    @on(day) == (old self).on(day) + if days.has(day) { amount.units } else { 0 }
  }

  start = @split_at(days.first)
  end = @split_at(days.last + 1)
  spec before = @steps
  prove every i in start..end {
    days.has(before[i].from) and before[i].amount.units == @on(before[i].from)
  }

  for at in start..end { @steps[at].amount += amount }
}

// Raises each of the days to the amount, if it's lower.
pub fn Timeline.raise(edit self, days: Days, amount: Money) {
  claim every day: Int {
    @on(day)
      == if days.has(day) { max((old self).on(day), amount.units) } else { (old self).on(day) }
  }

  start = @split_at(days.first)
  end = @split_at(days.last + 1)
  for at in start..end { @steps[at].amount = max(@steps[at].amount, amount) }
}

// Divides the days into periods, in order. Two that are next to each other may have the same
// amount.
pub fn Timeline.periods(self, days: Days) -> List<Period> {
  claim every period in result {
    days.first <= period.days.first and period.days.last <= days.last
  }

  claim every period in result {
    every day in period.days.first..=period.days.last { @on(day) == period.amount.units }
  }

  claim every day in days.first..=days.last {
    any period in result { period.days.has(day) }
  }

  claim every j in 0..result.size {
    every i in 0..j { result[i].days.last < result[j].days.first }
  }

  var periods = List<Period>(), first: Day = days.first, next = @steps_until(days.first)
  while next < @steps.size and @steps[next].from <= days.last {
    last = @steps[next].from - 1
    periods.push(Period { days: Days { first, last }, amount: @amount_before(next) })
    first = last + 1
    next += 1
  }

  periods.push(Period { days: Days { first, last: days.last }, amount: @amount_before(next) })
  periods
}

// Counts the steps that begin on or before the day.
fn Timeline.steps_until(self, day: Int) -> Size { @steps.partition_point(step => step.from <= day) }

fn Timeline.amount_before(self, at: Size) -> Money {
  if at == 0 { 0 } else { @steps[at - 1].amount }
}

// Makes a step begin on the day, without changing any day's amount, and returns its position.
fn Timeline.split_at(edit self, from: Int) -> Size {
  claim every day: Int { @on(day) == (old self).on(day) }
  claim result < @steps.size and @steps[result].from == from
  claim every i, step in old @steps {
    if step.from <= from { i <= result and @steps[i] == step }
  }

  at = @steps_until(from)
  if at > 0 and @steps[at - 1].from == from { return at - 1 }
  @steps.insert(at, Step { from, amount: @amount_before(at) })
  at
}
