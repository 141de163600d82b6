import ./allocation { Limits, allocate }
import ./loans { Loan }
import ./samples { loan }

// The first and last day of each run, where the van may carry 10.
fn runs(loans: [Loan], ceiling: Money = 100) -> List<(Int, Int)> {
  limits = Limits { ceiling, shipments: Map.of_pairs([("van", 10)]) }
  binding_days(allocate(limits, loans)).map(run => (Int(run.first), Int(run.last)))
}

test "the ceiling binds when it's full, but not with a penny to spare" {
  expect runs([loan("a", 100)]) == [(0, 9)]
  expect runs([loan("a", 99.99)]) == []
}

test "it binds on just those days of a refused stay that have no room" {
  expect runs([loan("a", 60, first: 2, last: 3), loan("b", 70, first: 6, last: 20), loan("c", 50)])
    == [(2, 3), (6, 9)]
}

test "runs that touch are joined" {
  expect runs([loan("a", 60, last: 4), loan("b", 70, first: 5), loan("c", 50)]) == [(0, 9)]
}

test "an unplaceable loan counts, even with nothing else in the museum" {
  expect runs([loan("a", 101, terms: :guarantee_only)]) == [(0, 9)]
}

test "a loan that its lender or its shipment kept out doesn't count" {
  loans = [loan("a", 60), loan("b", 60, terms: :commercial_only), loan("c", 60, inbound: "van")]
  expect runs(loans) == []
}

test "a ceiling of 0 binds only while something wants it" {
  expect runs([], ceiling: 0) == []
  expect runs([loan("a", 1)], ceiling: 0) == [(0, 9)]
}
