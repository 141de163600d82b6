// Finds the dates on which the ceiling binds.
import ./allocation { Allocation, guaranteed_on }
import ./loans { Award }
import ./timeline { Period, Timeline }
import ./units { Day, Days, Money, calendar }

// The ceiling binds if loans have filled it, or what's left is too little for one that it turned
// away and that's here on the day.
pub spec fn binds_on(ceiling: Money, awards: [Award], day: Int) -> Bool {
  covered = guaranteed_on(awards, day)
  (covered > 0 and covered == ceiling.units) or any award in awards {
    award.is_turned_away()
      and award.loan.stay.has(day)
      and covered + award.loan.value.units > ceiling.units
  }
}

// The runs are in order, and there's at least a day between any two.
pub spec fn are_ordered_and_apart(runs: [Days]) -> Bool {
  every j in 0..runs.size {
    every i in 0..j { runs[i].last + 1 < runs[j].first }
  }
}

// Returns the days on which the ceiling binds, in order, with neighbours joined into one run.
pub fn binding_days(allocation: Allocation) -> List<Days> {
  spec ceiling = allocation.limits.ceiling
  spec awards = allocation.awards

  claim every day: Day {
    result.any(run => run.has(day)) == binds_on(ceiling, awards, day)
  }

  claim are_ordered_and_apart(result)

  var runs = List<Days>()
  turned_away = largest_turned_away(allocation.awards)
  levels = allocation.covered.periods(calendar)
  for at, covered in levels {
    invariant every day: Int {
      runs.any(run => run.has(day))
        == (binds_on(ceiling, awards, day) and is_among(levels[..at], day))
    }

    invariant are_ordered_and_apart(runs)
    invariant every run in runs {
      every later in levels[at..] { run.last < later.days.first }
    }

    headroom = allocation.limits.ceiling - covered.amount
    is_full = headroom == 0 and covered.amount > 0
    parts = turned_away.periods(covered.days)
    for done, largest in parts {
      invariant every day: Int {
        runs.any(run => run.has(day))
          == (binds_on(ceiling, awards, day)
            and (is_among(levels[..at], day) or is_among(parts[..done], day)))
      }

      invariant every run in runs {
        run.last <= covered.days.last
          and every later in parts[done..] { run.last < later.days.first }
      }

      if is_full or largest.amount > headroom { append(edit runs, largest.days) }
    }
  }

  runs
}

spec fn is_among(periods: [Period], day: Int) -> Bool {
  periods.any(period => period.days.has(day))
}

// For each day, the value of the largest loan that's here and that the ceiling turned away.
fn largest_turned_away(awards: [Award]) -> Timeline {
  claim every day: Int {
    every award in awards {
      if award.is_turned_away() and award.loan.stay.has(day) {
        award.loan.value.units <= result.on(day)
      }
    }
  }

  claim every day: Int {
    result.on(day) == 0 or any award in awards {
      award.is_turned_away()
        and award.loan.stay.has(day)
        and award.loan.value.units == result.on(day)
    }
  }

  var largest = Timeline.new()
  for award in awards {
    if award.is_turned_away() { largest.raise(award.loan.stay, award.loan.value) }
  }

  largest
}

fn append(edit runs: List<Days>, days: Days) {
  proved require are_ordered_and_apart(runs) and every run in runs { run.last < days.first }

  claim every day: Int {
    runs.any(run => run.has(day)) == ((old runs).any(run => run.has(day)) or days.has(day))
  }

  claim are_ordered_and_apart(runs) and every run in runs { run.last <= days.last }

  if edit runs.last() is some(run) and run.last + 1 == days.first {
    run.last = days.last
  } else {
    runs.push(days)
  }
}
