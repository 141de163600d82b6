type NearDay = Int where 0 <= it <= 11
data Addition { one_end: NearDay, other_end: NearDay, amount: u8 }

fn Addition.days(self) -> Days {
  Days { first: min(@one_end, @other_end), last: max(@one_end, @other_end) }
}

fn amounts_by_day(timeline: Timeline, days: Days) -> List<Money> {
  var amounts = List<Money>()
  for period in timeline.periods(days) {
    for _ in period.days.first..=period.days.last { amounts.push(period.amount) }
  }

  amounts
}

test "a timeline agrees with a list that has an amount for each day" (additions: List<Addition>) {
  var timeline = Timeline.new(), model = List<Money>.filled(12, 0)
  for addition in additions {
    days = addition.days()
    timeline.add(days, Money(addition.amount))
    for day in days.first..=days.last { model[day] += Money(addition.amount) }

    expect amounts_by_day(timeline, days) == model[days.first..days.last + 1]
    expect amounts_by_day(timeline, Days { first: 0, last: 11 }) == model
  }
}

test "an amount can last from the calendar's first day to its last" {
  days = Days { first: -719_528, last: 2_932_896 }
  var timeline = Timeline.new()
  timeline.add(days, 5)
  expect timeline.periods(days) == [Period { days, amount: 5 }]
}
