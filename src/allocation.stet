// Shares out the guarantee. Loans are served in turn, and each gets it if there's still room.
import ./loans { Award, Cover, Loan, Refusal, keeps_listed_order, outranks, queue }
import ./refusals { explains_refusals, is_explained, is_right_refusal, shortfalls_remain }
import ./timeline { Timeline }
import ./units { Money }

pub data Limits {
  ceiling: Money,
  shipments: Map<Text, Money> = Map(),  // A shipment that isn't listed has no limit.
}

pub type Allocation {
  pub readonly limits: Limits,
  pub readonly awards: List<Award>,  // In the order that the loans were served.
  pub readonly covered: Timeline,
  room: Map<Text, Money>,  // What's left of each shipment's limit.
}
  claim every day: Int { @covered.on(day) == guaranteed_on(@awards, day) }
  claim every shipment: Text { @room.has(shipment) == @limits.shipments.has(shipment) }
  claim every shipment, limit in @limits.shipments {
    @room.get(shipment) is some(left)
      and left.units == limit.units - guaranteed_aboard(@awards, shipment)
  }

  // The guaranteed value never exceeds the ceiling.
  claim every day: Int { guaranteed_on(@awards, day) <= @limits.ceiling.units }

  // No shipment carries more guaranteed value than its limit.
  claim every shipment, limit in @limits.shipments {
    guaranteed_aboard(@awards, shipment) <= limit.units
  }

  claim every award in @awards { award.suits_lender() }

// The value under guarantee on a day, in hundredths.
pub spec fn guaranteed_on(awards: [Award], day: Int) -> Int {
  awards.sum(award => {
    if award.cover is :guaranteed and award.loan.stay.has(day) { award.loan.value.units } else { 0 }
  })
}

// The value under guarantee on a shipment, in hundredths.
pub spec fn guaranteed_aboard(awards: [Award], shipment: Str) -> Int {
  awards.sum(award => {
    if award.cover is :guaranteed and award.loan.travels_on(shipment) {
      award.loan.value.units
    } else {
      0
    }
  })
}

// Whether the loan could be guaranteed on top of these awards.
pub spec fn has_room(limits: Limits, awards: [Award], loan: Loan) -> Bool {
  fits_shipments(limits, awards, loan) and fits_ceiling(limits, awards, loan)
}

pub spec fn fits_shipments(limits: Limits, awards: [Award], loan: Loan) -> Bool {
  every shipment, limit in limits.shipments {
    if loan.travels_on(shipment) {
      guaranteed_aboard(awards, shipment) + loan.value.units <= limit.units
    }
  }
}

pub spec fn fits_ceiling(limits: Limits, awards: [Award], loan: Loan) -> Bool {
  every day in loan.stay.first..=loan.stay.last {
    guaranteed_on(awards, day) + loan.value.units <= limits.ceiling.units
  }
}

// No loan is served after one that it outranks, and each is guaranteed just when its lender allows
// it and those before it have left room.
pub spec fn is_served_in_turn(limits: Limits, awards: [Award]) -> Bool {
  every at, award in awards {
    (every i in 0..at { not outranks(award.loan, awards[i].loan) })
      and (award.cover is :guaranteed)
        == (award.loan.terms is not :commercial_only and has_room(limits, awards[..at], award.loan))
  }
}

// The ceiling is blamed for just those loans that nothing else would have stopped.
pub spec fn blames_ceiling_fairly(limits: Limits, awards: [Award]) -> Bool {
  every at, award in awards {
    award.is_turned_away() == only_ceiling_stops(limits, awards[..at], award.loan)
  }
}

spec fn only_ceiling_stops(limits: Limits, awards: [Award], loan: Loan) -> Bool {
  loan.terms is not :commercial_only
    and fits_shipments(limits, awards, loan)
    and not fits_ceiling(limits, awards, loan)
}

// The museum never pays for a loan, or loses one, that would still fit when all have been served.
pub spec fn wastes_no_cover(limits: Limits, awards: [Award]) -> Bool {
  every award in awards {
    award.cover is :guaranteed
      or award.loan.terms is :commercial_only
      or not has_room(limits, awards, award.loan)
  }
}

// No loan is lost for the sake of one that could have been insured commercially.
pub spec fn loses_no_loan_to_savings(limits: Limits, awards: [Award]) -> Bool {
  insisting = awards.filter(award => award.loan.terms is :guarantee_only)
  every award in awards {
    award.cover is not :unplaceable(_) or not has_room(limits, insisting, award.loan)
  }
}

pub fn allocate(limits: Limits, loans: [Loan]) -> Allocation {
  claim identical(result.limits, limits)

  // Each loan gets exactly one answer.
  claim is_permutation(result.awards.map(award => award.loan), loans)
  claim is_served_in_turn(limits, result.awards)
  claim keeps_listed_order(result.awards.map(award => award.loan), loans)
  claim blames_ceiling_fairly(limits, result.awards)
  claim explains_refusals(limits, result.awards)
  claim shortfalls_remain(limits, result.awards)
  claim wastes_no_cover(limits, result.awards)
  claim loses_no_loan_to_savings(limits, result.awards)

  var allocation = Allocation {
    limits,
    awards: [],
    covered: Timeline.new(),
    room: limits.shipments,
  }

  waiting = queue(loans)
  for at, loan in waiting {
    invariant allocation.awards.map(award => award.loan) == waiting[..at]

    allocation.serve(loan)
  }

  proof insisting_first_loses_no_loan(limits, allocation.awards)
  allocation
}

// An unplaceable loan found no room when only lenders who insist had been served.
proof fn insisting_first_loses_no_loan(limits: Limits, awards: [Award]) {
  require is_served_in_turn(limits, awards), every award in awards { award.suits_lender() }
  claim loses_no_loan_to_savings(limits, awards)

  insisting = awards.filter(award => award.loan.terms is :guarantee_only)
  prove every at in 0..awards.size {
    if awards[at].cover is :unplaceable(_) { not has_room(limits, insisting, awards[at].loan) }
  } by {
    if awards[at].cover is :unplaceable(_) {
      later = awards[at..].filter(award => award.loan.terms is :guarantee_only)

      // All that came before it insisted too, so they're the start of `insisting`.
      prove insisting == awards[..at] + later
      room_only_shrinks(limits, awards[..at], later, awards[at].loan)
    }
  }
}

proof fn room_only_shrinks(limits: Limits, earlier: [Award], later: [Award], loan: Loan) {
  claim has_room(limits, earlier, loan) or not has_room(limits, earlier + later, loan)
}

fn Allocation.serve(edit self, loan: Loan) {
  claim identical(@limits, old @limits)
  claim @awards.size == old @awards.size + 1 and @awards[..old @awards.size] == old @awards
  claim @awards[old @awards.size].loan == loan
  claim (@awards[old @awards.size].cover is :guaranteed)
    == (loan.terms is not :commercial_only and has_room(@limits, old @awards, loan))
  claim @awards[old @awards.size].is_turned_away() == only_ceiling_stops(@limits, old @awards, loan)
  claim is_explained(@limits, old @awards, @awards[old @awards.size])

  cover: Cover = match @refusal(loan) {
    none => :guaranteed
    some(refusal) if loan.terms is :guarantee_only => :unplaceable(refusal)
    some(refusal) => :commercial(refusal)
  }

  if cover is :guaranteed {
    @covered.add(loan.stay, loan.value)
    if edit @room.get(loan.inbound) is some(left) { left -= loan.value }
    if edit @room.get(loan.outbound) is some(left) { left -= loan.value }
  }

  @awards.push(Award { loan, cover })
}

// The ceiling is tried last, so that it isn't blamed where raising it wouldn't help.
fn Allocation.refusal(self, loan: Loan) -> Refusal? {
  claim if result is some(refusal) { is_right_refusal(@limits, @awards, loan, refusal) }

  if loan.terms is :commercial_only { return :lender_declines }
  @shipment_refusal(loan.inbound, loan.value)
    else @shipment_refusal(loan.outbound, loan.value)
    else @ceiling_refusal(loan)
}

fn Allocation.shipment_refusal(self, shipment: Str, value: Money) -> Refusal? {
  left = try @room.get(shipment)
  if value <= left { return none }
  :over_shipment_limit(shipment: shipment, short_by: value - left)
}

fn Allocation.ceiling_refusal(self, loan: Loan) -> Refusal? {
  periods = @covered.periods(loan.stay)
  fullest = periods.max_by(period => period.amount) else panic("a stay has at least one day")
  headroom = @limits.ceiling - fullest.amount
  if loan.value <= headroom { return none }
  :over_ceiling(day: fullest.days.first, short_by: loan.value - headroom)
}
