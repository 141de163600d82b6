import ./loans { Terms }
import ./samples { loan }

// The objects that are guaranteed under a ceiling of 100, in the order that they were served.
fn winners(loans: [Loan]) -> List<Text> {
  awards = allocate(Limits { ceiling: 100 }, loans).awards
  awards.filter(award => award.cover is :guaranteed).map(award => award.loan.object)
}

fn covers(loans: [Loan]) -> List<Cover> {
  allocate(Limits { ceiling: 100 }, loans).awards.map(award => award.cover)
}

test "the ceiling can be filled exactly, but not passed by a penny" {
  expect covers([loan("a", 60), loan("b", 40)]) == [:guaranteed, :guaranteed]
  expect covers([loan("a", 60), loan("b", 40.01)])
    == [:guaranteed, :commercial(:over_ceiling(day: 0, short_by: 0.01))]
}

test "stays compete if they share even one day" {
  expect winners([loan("a", 60), loan("b", 60, first: 9, last: 20)]) == ["a"]
  expect winners([loan("a", 60), loan("b", 60, first: 10, last: 20)]) == ["a", "b"]
}

test "a lender who insists comes before any premium" {
  expect winners([loan("dear", 60, 50), loan("firm", 60, 0, :guarantee_only)]) == ["firm"]
}

test "the larger premium wins, and a smaller loan can still use what's left" {
  expect winners([loan("small", 40, 1), loan("middle", 50, 2), loan("large", 60, 3)])
    == ["large", "small"]
}

test "of loans that tie, the ones listed first win" (terms: Terms) {
  loans = List.filled_by(50, i => loan("{50 - i}", 50, terms: terms))
  expect winners(loans) == if terms is :commercial_only { [] } else { ["50", "49"] }
}

test "among lenders who insist, a quote comes before none, and then it goes by the list" {
  loans = [
    loan("z", 40, 0, :guarantee_only),
    loan("a", 30, 0, :guarantee_only),
    loan("quoted", 60, 0.01, :guarantee_only),
  ]
  expect winners(loans) == ["quoted", "z"]
}

test "an unplaceable loan uses none of the ceiling" {
  expect covers([loan("huge", 101, terms: :guarantee_only), loan("b", 100)])
    == [:unplaceable(:over_ceiling(day: 0, short_by: 1)), :guaranteed]
}

test "a lender who declines the guarantee doesn't get it" {
  expect covers([loan("a", 1, terms: :commercial_only)]) == [:commercial(:lender_declines)]
}

test "a refusal names the first of the stay's fullest days" {
  loans = [
    loan("a", 60, first: 1, last: 2),
    loan("b", 70, first: 4, last: 5),
    loan("c", 70, first: 7, last: 8),
    loan("d", 50),
  ]
  expect covers(loans)[3] == :commercial(:over_ceiling(day: 4, short_by: 20))
}

// The covers under a ceiling of 100, where the van may carry 50.
fn covers_with_van(loans: [Loan]) -> List<Cover> {
  limits = Limits { ceiling: 100, shipments: Map.of_pairs([("van", 50)]) }
  allocate(limits, loans).awards.map(award => award.cover)
}

test "a shipment's limit counts what it brings and what it takes home" {
  loans = [
    loan("a", 30, inbound: "van"),
    loan("b", 20.01, outbound: "van"),
    loan("c", 20, outbound: "van"),
    loan("d", 1, inbound: "van"),
  ]
  expect covers_with_van(loans) == [
    :guaranteed,
    :commercial(:over_shipment_limit(shipment: "van", short_by: 0.01)),
    :guaranteed,
    :commercial(:over_shipment_limit(shipment: "van", short_by: 1)),
  ]
}

test "a loan that the ceiling turns away uses none of its shipment's limit" {
  loans = [loan("a", 80), loan("b", 50, inbound: "van"), loan("c", 20, inbound: "van")]
  expect covers_with_van(loans)[2] == :guaranteed
}

test "a loan that's over both limits is put down to its shipment" {
  expect covers_with_van([loan("a", 120, terms: :guarantee_only, inbound: "van")])
    == [:unplaceable(:over_shipment_limit(shipment: "van", short_by: 70))]
}

test "a loan that's over both shipments' limits is put down to the inbound one" {
  limits = Limits { ceiling: 100, shipments: Map.of_pairs([("in", 50), ("out", 10)]) }
  expect allocate(limits, [loan("a", 60)]).awards[0].cover
    == :commercial(:over_shipment_limit(shipment: "in", short_by: 10))
}

test "raising the ceiling by a loan's shortfall may let in one that outranks it instead" {
  loans = [loan("a", 60, 3), loan("b", 45, 2), loan("c", 50, 1)]
  expect covers(loans)[2] == :commercial(:over_ceiling(day: 0, short_by: 10))
  expect allocate(Limits { ceiling: 110 }, loans).awards.map(award => award.cover)
    == [:guaranteed, :guaranteed, :commercial(:over_ceiling(day: 0, short_by: 45))]
}

test "the largest amounts don't overflow" {
  most = Money.units(Int.max_value())
  awards = allocate(Limits { ceiling: most }, [loan("a", most, most), loan("b", most, most)]).awards
  expect awards[0].cover == :guaranteed
  expect awards[1].cover == :commercial(:over_ceiling(day: 0, short_by: most))
}

expect winners([]) == []
