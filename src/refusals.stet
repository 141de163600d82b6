// What a curator may rely on in a refusal. Only claims use this.
import ./allocation { Limits, fits_shipments, guaranteed_aboard, guaranteed_on }
import ./loans { Award, Loan, Refusal }

// Each refusal is right for how things stood at that loan's turn.
pub spec fn explains_refusals(limits: Limits, awards: [Award]) -> Bool {
  every at, award in awards { is_explained(limits, awards[..at], award) }
}

pub spec fn is_explained(limits: Limits, earlier: [Award], award: Award) -> Bool {
  match award.cover {
    :guaranteed => true
    :commercial(refusal) | :unplaceable(refusal) =>
      is_right_refusal(limits, earlier, award.loan, refusal)
  }
}

// The reason is the first that applies of the lender, the inbound shipment, the outbound one and
// the ceiling, and the shortfall is exact.
pub spec fn is_right_refusal(
  limits: Limits,
  earlier: [Award],
  loan: Loan,
  refusal: Refusal,
) -> Bool {
  match refusal {
    :lender_declines => loan.terms is :commercial_only
    :over_shipment_limit(shipment, short_by) => loan.terms is not :commercial_only
      and loan.travels_on(shipment)
      and (shipment == loan.inbound or excess_aboard(limits, earlier, loan, loan.inbound) <= 0)
      and 0 < short_by.units == excess_aboard(limits, earlier, loan, shipment)
    :over_ceiling(day, short_by) => loan.terms is not :commercial_only
      and fits_shipments(limits, earlier, loan)
      and is_first_fullest_day(earlier, loan, day)
      and 0 < short_by.units == excess_on(limits, earlier, loan, day)
  }
}

pub spec fn is_first_fullest_day(awards: [Award], loan: Loan, day: Int) -> Bool {
  loan.stay.has(day)
    and (every before in loan.stay.first..day {
      guaranteed_on(awards, before) < guaranteed_on(awards, day)
    })
    and every after in day..=loan.stay.last {
      guaranteed_on(awards, after) <= guaranteed_on(awards, day)
    }
}

// Nobody is sent looking for room that isn't needed. When all have been served, the day or the
// shipment that a refusal names is still short by at least as much as it says.
pub spec fn shortfalls_remain(limits: Limits, awards: [Award]) -> Bool {
  every award in awards { shortfall_remains(limits, awards, award) }
}

spec fn shortfall_remains(limits: Limits, awards: [Award], award: Award) -> Bool {
  (:commercial(refusal) | :unplaceable(refusal)) = award.cover else return true
  match refusal {
    :lender_declines => true
    :over_shipment_limit(shipment, short_by) =>
      short_by.units <= excess_aboard(limits, awards, award.loan, shipment)
    :over_ceiling(day, short_by) => short_by.units <= excess_on(limits, awards, award.loan, day)
  }
}

// How far the loan would take the shipment over its limit, in hundredths.
spec fn excess_aboard(limits: Limits, awards: [Award], loan: Loan, shipment: Str) -> Int {
  limit = limits.shipments.get(shipment) else return 0
  guaranteed_aboard(awards, shipment) + loan.value.units - limit.units
}

// How far the loan would take the day over the ceiling, in hundredths.
spec fn excess_on(limits: Limits, awards: [Award], loan: Loan, day: Int) -> Int {
  guaranteed_on(awards, day) + loan.value.units - limits.ceiling.units
}
