import ./units { calendar }

type NearDay = Int where 0 <= it <= 11
type Operation = add | raise
data Change { operation: Operation, one_end: NearDay, other_end: NearDay, amount: u8 }

fn Change.days(self) -> Days {
  Days { first: min(@one_end, @other_end), last: max(@one_end, @other_end) }
}

fn amounts_by_day(timeline: Timeline, days: Days) -> List<Money> {
  var amounts = List<Money>()
  for period in timeline.periods(days) {
    for _ in period.days.first..=period.days.last { amounts.push(period.amount) }
  }

  amounts
}

test "a timeline agrees with a list that has an amount for each day" (changes: List<Change>) {
  var timeline = Timeline.new(), model = List<Money>.filled(12, 0)
  for change in changes {
    days = change.days()
    amount = Money(change.amount)
    match change.operation {
      :add => {
        timeline.add(days, amount)
        for day in days.first..=days.last { model[day] += amount }
      }
      :raise => {
        timeline.raise(days, amount)
        for day in days.first..=days.last { model[day] = max(model[day], amount) }
      }
    }

    expect amounts_by_day(timeline, days) == model[days.first..days.last + 1]
    expect amounts_by_day(timeline, Days { first: 0, last: 11 }) == model
  }
}

test "an amount can last from the calendar's first day to its last" {
  var timeline = Timeline.new()
  timeline.add(calendar, 5)
  expect timeline.periods(calendar) == [Period { days: calendar, amount: 5 }]
}
