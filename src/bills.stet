// What each exhibition pays for commercial insurance.
import ./loans { Award }
import ./units { Money }

pub data Bill {
  exhibition: Text,
  due: Money = 0,    // The premiums of its commercially insured objects.
  saved: Money = 0,  // The premiums of its guaranteed objects.
}

// Whether the bill has the right totals for its exhibition.
pub spec fn Bill.adds_up(self, awards: [Award]) -> Bool {
  @due.units == awards.sum(award => if award.cover is :commercial(_) { @share(award) } else { 0 })
    and @saved.units
      == awards.sum(award => if award.cover is :guaranteed { @share(award) } else { 0 })
}

spec fn Bill.share(self, award: Award) -> Int {
  if award.loan.exhibition == @exhibition { award.loan.premium.units } else { 0 }
}

// Returns a bill for each of the exhibitions, in order.
pub fn bills_for(exhibitions: [Text], awards: [Award]) -> List<Bill> {
  proved require awards.sum(award => award.loan.premium.units) <= Int.max_value()

  claim never panics
  claim result.map(bill => bill.exhibition) == exhibitions
  claim every bill in result { bill.adds_up(awards) }

  var bills = Map<Text, Bill>()
  for at, award in awards {
    // The prover can find this one, but only by a long search.
    invariant every id: Text {
      so_far = bills.get(id) else Bill { exhibition: id }
      so_far.exhibition == id and so_far.adds_up(awards[..at])
    }

    invariant every _, bill in bills {
      bill.due.units + bill.saved.units <= awards[..at].sum(done => done.loan.premium.units)
    }

    exhibition = award.loan.exhibition
    edit bill = bills.get_or_insert(exhibition, Bill { exhibition })
    match award.cover {
      :guaranteed => bill.saved += award.loan.premium
      :commercial(_) => bill.due += award.loan.premium
      :unplaceable(_) => {}
    }
  }

  exhibitions.map(exhibition => bills.get(exhibition) else Bill { exhibition })
}
