// A slow and plain version of `plan` for a sound programme, which works a day at a time. It's
// written from NOTES.md, and has to share no functions with the code that it checks.
import ./bills { Bill }
import ../indemnity { Plan }
import ./loans { Award, Cover, Loan, Refusal }
import ./programme { Object, Programme, Shipment }
import ./units { Days, Money }

pub fn slow_plan(programme: Programme) -> Plan {
  var awards = List<Award>(), waiting = programme.objects.map(object => loan_of(programme, object))
  while not waiting.is_empty() {
    loan = waiting.remove(next_turn(waiting))
    cover: Cover = match refusal(programme, awards, loan) {
      none => :guaranteed
      some(reason) if loan.terms == :guarantee_only => :unplaceable(reason)
      some(reason) => :commercial(reason)
    }

    awards.push(Award { loan, cover })
  }

  Plan {
    awards,
    bills: programme.exhibitions.map(exhibition => bill(awards, exhibition.id)),
    binding: binding_runs(programme, awards),
  }
}

fn shipment_named(programme: Programme, id: Str) -> Shipment {
  programme.shipments.first_where(shipment => shipment.id == id) else panic("{id} isn't listed")
}

fn loan_of(programme: Programme, object: Object) -> Loan {
  Loan {
    object: object.id,
    exhibition: object.exhibition,
    value: object.value,
    premium: object.premium else 0,
    terms: object.terms,
    stay: Days {
      first: shipment_named(programme, object.inbound).departs.day_number(),
      last: shipment_named(programme, object.outbound).arrives.day_number(),
    },
    inbound: object.inbound,
    outbound: object.outbound,
  }
}

fn next_turn(waiting: [Loan]) -> Int {
  must_insist = waiting.any(loan => loan.terms == :guarantee_only)
  var best: Int? = none
  for at, loan in waiting {
    if must_insist and loan.terms != :guarantee_only { continue }
    if best is some(earlier) and waiting[earlier].premium >= loan.premium { continue }
    best = at
  }

  best else panic("something is waiting")
}

fn is_away(loan: Loan, day: Int) -> Bool { loan.stay.first <= day <= loan.stay.last }

// Totals are in hundredths, and are wide enough for any number of the largest amounts.
fn guaranteed_value(awards: [Award], counts: fn(Loan) -> Bool) -> i128 {
  var total: i128 = 0
  for award in awards {
    if award.cover == :guaranteed and counts(award.loan) { total += award.loan.value.units }
  }

  total
}

fn refusal(programme: Programme, earlier: [Award], loan: Loan) -> Refusal? {
  if loan.terms == :commercial_only { return :lender_declines }
  for id in [loan.inbound, loan.outbound] {
    limit = shipment_named(programme, id).limit else continue
    aboard = guaranteed_value(earlier, other => other.inbound == id or other.outbound == id)
    excess = aboard + loan.value.units - limit.units
    if excess > 0 {
      return :over_shipment_limit(shipment: id, short_by: Money.units(Int(excess)))
    }
  }

  var reason: Refusal? = none, worst: i128 = 0
  for day in loan.stay.first..=loan.stay.last {
    covered = guaranteed_value(earlier, other => is_away(other, day))
    excess = covered + loan.value.units - programme.ceiling.units
    if excess > worst {
      worst = excess
      reason = :over_ceiling(day: day, short_by: Money.units(Int(excess)))
    }
  }

  reason
}

fn bill(awards: [Award], exhibition: Str) -> Bill {
  var total = Bill { exhibition }
  for award in awards.filter(award => award.loan.exhibition == exhibition) {
    if award.cover is :guaranteed { total.saved += award.loan.premium }
    if award.cover is :commercial(_) { total.due += award.loan.premium }
  }

  total
}

fn binds(programme: Programme, awards: [Award], day: Int) -> Bool {
  covered = guaranteed_value(awards, loan => is_away(loan, day))
  0 < covered == programme.ceiling.units or awards.any(award => {
    award.cover is :commercial(:over_ceiling(_, _)) | :unplaceable(:over_ceiling(_, _))
      and is_away(award.loan, day)
      and covered + award.loan.value.units > programme.ceiling.units
  })
}

fn binding_runs(programme: Programme, awards: [Award]) -> List<Days> {
  first = awards.map(award => award.loan.stay.first).min() else return []
  last = awards.map(award => award.loan.stay.last).max() else return []
  var runs = List<Days>()
  for day in first..=last {
    if not binds(programme, awards, day) { continue }
    if binds(programme, awards, day - 1) {
      runs[runs.size - 1].last = day
    } else {
      runs.push(Days { first: day, last: day })
    }
  }

  runs
}
