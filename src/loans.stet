// A loan, the answers that it can get, and the order in which loans get them.
import ./units { Day, Days, Money }

// The cover that a lender will accept.
pub type Terms = guarantee_only | either | commercial_only

pub data Loan {
  object: Text,
  exhibition: Text,
  value: Money,
  premium: Money,  // The cost of insuring the whole stay commercially, which the guarantee saves.
  terms: Terms,
  stay: Days,     // From the day that it leaves its lender to the day that it's back.
  inbound: Text,  // The shipments that bring it and take it home.
  outbound: Text,
} where inbound != outbound

pub fn Loan.travels_on(self, shipment: Str) -> Bool {
  @inbound == shipment or @outbound == shipment
}

// Why a loan isn't guaranteed. Days and shortfalls are as they stood when its turn came.
pub type Refusal =
  | lender_declines
  | over_shipment_limit(shipment: Text, short_by: Money)
  | over_ceiling(day: Day, short_by: Money)  // The fullest day of its stay.

// One of these holds for a loan's whole stay.
pub type Cover = guaranteed | commercial(Refusal) | unplaceable(Refusal)

pub data Award { loan: Loan, cover: Cover }

// No lender gets cover that it refuses, and only one that insists can be left without any.
pub spec fn Award.suits_lender(self) -> Bool {
  match @cover {
    :guaranteed => @loan.terms is not :commercial_only
    :commercial(_) => @loan.terms is not :guarantee_only
    :unplaceable(_) => @loan.terms is :guarantee_only
  }
}

// Whether it's the ceiling that kept this loan from being guaranteed.
pub fn Award.is_turned_away(self) -> Bool {
  @cover is :commercial(:over_ceiling(_, _)) | :unplaceable(:over_ceiling(_, _))
}

// Whether `a` is served before `b`.
pub spec fn outranks(a: Loan, b: Loan) -> Bool {
  (a.terms is :guarantee_only and b.terms is not :guarantee_only)
    or ((a.terms is :guarantee_only) == (b.terms is :guarantee_only) and a.premium > b.premium)
}

pub spec fn ties_with(a: Loan, b: Loan) -> Bool { not outranks(a, b) and not outranks(b, a) }

// Loans that tie are served in the order that they were listed.
pub spec fn keeps_listed_order(served: [Loan], listed: [Loan]) -> Bool {
  every j in 0..served.size {
    every i in 0..j {
      not ties_with(served[i], served[j]) or appears_before(listed, served[i], served[j])
    }
  }
}

// Returns the loans in the order that they're served. Loans that tie stay as they were listed.
pub fn queue(loans: [Loan]) -> List<Loan> {
  claim is_permutation(result, loans)
  claim every j in 0..result.size {
    every i in 0..j { not outranks(result[j], result[i]) }
  }

  claim keeps_listed_order(result, loans)

  loans.sorted_by(loan => (loan.terms is not :guarantee_only, -loan.premium.units))
}
