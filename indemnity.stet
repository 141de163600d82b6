// The library's entry point: shares a ceiling of government cover among a museum's loans.

pub module

import ./src/allocation {
  allocate, blames_ceiling_fairly, guaranteed_aboard, guaranteed_on, is_served_in_turn,
  loses_no_loan_to_savings, wastes_no_cover,
}
import ./src/bills { bills_for }
import ./src/binding { are_ordered_and_apart, binding_days, binds_on }
import ./src/loans { keeps_listed_order, ties_with }
import ./src/programme { limits_of, loans_of }
import ./src/refusals { explains_refusals, shortfalls_remain }
import ./src/soundness { has_problem, is_first_mistake, is_sound, premium_total }
import ./src/units

// What a caller passes in.
pub type Programme = programme.Programme
pub type Exhibition = programme.Exhibition
pub type Shipment = programme.Shipment
pub type Object = programme.Object
pub type Display = programme.Display
pub type Terms = loans.Terms
pub type Amount = units.Amount
pub type Money = units.Money

// Why a programme is refused.
pub type Problem = programme.Problem
pub type Mistake = programme.Mistake

// The parts of a plan.
pub type Award = loans.Award
pub type Loan = loans.Loan
pub type Cover = loans.Cover
pub type Refusal = loans.Refusal
pub type Bill = bills.Bill
pub type Day = units.Day
pub type Days = units.Days

pub data Plan {
  awards: List<Award>,  // One for each object, in the order that they were served.
  bills: List<Bill>,    // One for each exhibition, in the programme's order.
  binding: List<Days>,  // When the ceiling binds, earliest first.
}

// Of two objects that rank the same, the one that's listed first is served first.
spec fn ties_go_to_first_listed(programme: Programme, awards: [Award]) -> Bool {
  ids = programme.objects.map(object => object.id)
  every j in 0..awards.size {
    every i in 0..j {
      not ties_with(awards[i].loan, awards[j].loan)
        or appears_before(ids, awards[i].loan.object, awards[j].loan.object)
    }
  }
}

// Decides every object's cover. Fails with a Problem if the programme doesn't make sense.
pub fn plan(programme: Programme) -> Plan fails Problem {
  // A sound programme gets a plan, and any other is refused for a mistake that it really has.
  claim never panics
  claim terminates
  claim succeeds == is_sound(programme)
  claim if fails problem { has_problem(programme, problem) }
  claim if fails :bad_object(id, mistake) { is_first_mistake(programme, id, mistake) }

  // Neither the ceiling nor a shipment's limit is ever passed.
  claim if succeeds {
    every day: Int { guaranteed_on(result.awards, day) <= programme.ceiling.units }
  }

  claim if succeeds {
    every shipment in programme.shipments {
      if shipment.limit is some(limit) {
        guaranteed_aboard(result.awards, shipment.id) <= limit.units
      }
    }
  }

  // Each object has exactly one answer, which covers both of its journeys, and there are no others.
  claim if succeeds { result.awards.size == programme.objects.size }
  claim if succeeds {
    every object in programme.objects {
      result.awards.count(award => programme.is_loan_of(award.loan, object)) == 1
    }
  }

  // That answer holds on every day that the object is on display.
  claim if succeeds {
    every award in result.awards { programme.lasts_for_display(award.loan) }
  }

  // No lender gets cover that it refuses.
  claim if succeeds {
    every award in result.awards { award.suits_lender() }
  }

  // Cover goes by rank, and nobody misses out needlessly.
  claim if succeeds {
    is_served_in_turn(limits_of(programme), result.awards)
      and wastes_no_cover(limits_of(programme), result.awards)
      and loses_no_loan_to_savings(limits_of(programme), result.awards)
  }

  claim if succeeds { ties_go_to_first_listed(programme, result.awards) }

  // A refusal names the right day or shipment and the exact shortfall, and that room is still
  // lacking.
  claim if succeeds { explains_refusals(limits_of(programme), result.awards) }
  claim if succeeds { shortfalls_remain(limits_of(programme), result.awards) }

  // Each exhibition has one bill, for its own objects.
  claim if succeeds {
    result.bills.map(bill => bill.exhibition)
        == programme.exhibitions.map(exhibition => exhibition.id)
      and every bill in result.bills { bill.adds_up(result.awards) }
  }

  // The binding dates are exact, and rest on the right refusals.
  claim if succeeds { blames_ceiling_fairly(limits_of(programme), result.awards) }
  claim if succeeds {
    every day: Day {
      result.binding.any(run => run.has(day)) == binds_on(programme.ceiling, result.awards, day)
    }
  }

  claim if succeeds { are_ordered_and_apart(result.binding) }

  // A day that a refusal names is never missing from the binding dates.
  claim if succeeds {
    every award in result.awards {
      if award.cover is :commercial(:over_ceiling(day, _)) | :unplaceable(:over_ceiling(day, _)) {
        result.binding.any(run => run.has(day))
      }
    }
  }

  loans = loans_of(programme)
  allocation = allocate(limits_of(programme), loans)
  proof each_object_has_one_award(programme, loans, allocation.awards)
  proof ties_follow_objects(programme, loans, allocation.awards)
  proof displays_are_kept(programme, loans, allocation.awards)
  proof premiums_are_kept(programme, loans, allocation.awards)
  Plan {
    awards: allocation.awards,
    bills: bills_for(programme.exhibitions.map(exhibition => exhibition.id), allocation.awards),
    binding: binding_days(allocation),
  }
}

// No two objects share an id, so each matches only the loan that was made from it.
proof fn each_object_has_one_award(programme: Programme, loans: [Loan], awards: [Award]) {
  require programme.objects.all_distinct(object => object.id)
  require loans.size == programme.objects.size
  require every at, loan in loans { programme.is_loan_of(loan, programme.objects[at]) }
  require is_permutation(awards.map(award => award.loan), loans)
  claim every object in programme.objects {
    awards.count(award => programme.is_loan_of(award.loan, object)) == 1
  }

  prove every at in 0..loans.size {
    awards.count(award => programme.is_loan_of(award.loan, programme.objects[at])) == 1
  } by {
    object = programme.objects[at]
    prove loans[..at].count(loan => programme.is_loan_of(loan, object)) == 0
    prove loans[at + 1..].count(loan => programme.is_loan_of(loan, object)) == 0
    prove loans.count(loan => programme.is_loan_of(loan, object)) == 1
  }
}

// The loans are listed as their objects are.
proof fn ties_follow_objects(programme: Programme, loans: [Loan], awards: [Award]) {
  require loans.map(loan => loan.object) == programme.objects.map(object => object.id)
  require keeps_listed_order(awards.map(award => award.loan), loans)
  claim ties_go_to_first_listed(programme, awards)
}

proof fn displays_are_kept(programme: Programme, loans: [Loan], awards: [Award]) {
  require every loan in loans { programme.lasts_for_display(loan) }
  require is_permutation(awards.map(award => award.loan), loans)
  claim every award in awards { programme.lasts_for_display(award.loan) }
}

// The awards have the same premiums as the objects, whose total was checked, so no bill overflows.
proof fn premiums_are_kept(programme: Programme, loans: [Loan], awards: [Award]) {
  require loans.size == programme.objects.size
  require every at, loan in loans { programme.is_loan_of(loan, programme.objects[at]) }
  require is_permutation(awards.map(award => award.loan), loans)
  claim awards.sum(award => award.loan.premium.units) == premium_total(programme.objects)

  prove loans.sum(loan => loan.premium.units) == premium_total(programme.objects)

  permutation_sum(awards.map(award => award.loan), loans, loan => loan.premium.units)
}
