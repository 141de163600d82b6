import ./loans { Cover, Loan }
import ./samples { loan }

fn award(exhibition: Str, premium: Money, cover: Cover) -> Award {
  Award { loan: Loan { ..loan("object", 100, premium), exhibition }, cover }
}

test "each exhibition pays for its own commercial cover, and for nothing that's unplaceable" {
  awards = [
    award("b", 1.01, :commercial(:lender_declines)),
    award("a", 2, :commercial(:lender_declines)),
    award("b", 4, :guaranteed),
    award("b", 8, :commercial(:over_shipment_limit(shipment: "van", short_by: 1))),
    award("a", 16, :unplaceable(:over_shipment_limit(shipment: "van", short_by: 1))),
  ]
  expect bills_for(["a", "empty", "b"], awards) == [
    Bill { exhibition: "a", due: 2, saved: 0 },
    Bill { exhibition: "empty", due: 0, saved: 0 },
    Bill { exhibition: "b", due: 9.01, saved: 4 },
  ]
}
