import ./samples { date }

const march = `
  {
    "ceiling": 100,
    "exhibitions": [{"id": "show", "opens": "2027-03-10", "closes": "2027-03-20"}],
    "shipments": [
      {"id": "in", "departs": "2027-03-01", "arrives": "2027-03-10", "limit": 70.50},
      {"id": "out", "departs": "2027-03-20", "arrives": "2027-03-31"}
    ],
    "objects": [{
      "id": "vase", "exhibition": "show", "value": 60, "terms": "either", "premium": 2,
      "inbound": "in", "outbound": "out"
    }]
  }
  `

fn sample() -> Programme { json.decode_strict<Programme>(march) }

// The sample's loans, after one piece of its text is replaced.
fn loans_with(piece: Str, replacement: Str) -> List<Loan> {
  loans_of(json.decode_strict<Programme>(march.replace(piece, replacement)))
}

test "a stay runs from the first departure to the last arrival" {
  stay = loans_of(sample())[0].stay
  expect Date.from_day_number(stay.first) == date("2027-03-01")
  expect Date.from_day_number(stay.last) == date("2027-03-31")
}

expect limits_of(sample()) == Limits { ceiling: 100, shipments: Map.of_pairs([("in", 70.50)]) }

test "each mistake in an object is named" {
  (piece, replacement, mistake) = each(
    (`"exhibition": "show"`, `"exhibition": "x"`, Mistake.unknown_exhibition),
    (`"inbound": "in"`, `"inbound": "x"`, Mistake.unknown_inbound),
    (`"outbound": "out"`, `"outbound": "x"`, Mistake.unknown_outbound),
    (`"outbound": "out"`, `"outbound": "in"`, Mistake.same_shipment),
    (`"either", "premium": 2`, `"either"`, Mistake.no_premium),
    (`"either", "premium": 2`, `"commercial_only"`, Mistake.no_premium),
    (`"arrives": "2027-03-10"`, `"arrives": "2027-03-11"`, Mistake.arrives_late),
    (`"departs": "2027-03-20"`, `"departs": "2027-03-19"`, Mistake.leaves_early),
  )
  expect loans_with(piece, replacement) fails Problem.bad_object("vase", mistake)
}

test "a lender who insists needs no quote" {
  expect loans_with(`"either", "premium": 2`, `"guarantee_only"`)[0].premium == 0
}

test "an object that's shown for part of an exhibition can travel while it's open" {
  var programme = sample()
  programme.shipments[0].arrives = date("2027-03-12")
  programme.shipments[1].departs = date("2027-03-15")
  programme.objects[0].display = Display { from: date("2027-03-12"), to: date("2027-03-15") }
  expect loans_of(programme).size == 1
}

test "an object can't be shown outside its exhibition's dates" {
  (from, to) = each(("2027-03-09", "2027-03-20"), ("2027-03-10", "2027-03-21"))
  var programme = sample()
  programme.objects[0].display = Display { from: date(from), to: date(to) }
  expect loans_of(programme) fails Problem.bad_object("vase", :shown_while_closed)
}

test "an id can't be used twice in one list" {
  var programme = sample()
  programme.objects.push(programme.objects[0])
  expect loans_of(programme) fails Problem.repeated_id("vase")
  programme.shipments.push(programme.shipments[0])
  expect loans_of(programme) fails Problem.repeated_id("in")
  programme.exhibitions.push(programme.exhibitions[0])
  expect loans_of(programme) fails Problem.repeated_id("show")
}

test "premiums that can't be added up are refused" {
  var programme = sample()
  dear = Object { ..programme.objects[0], id: "dear", premium: Money.units(Int.max_value()) }
  programme.objects.push(dear)
  expect loans_of(programme) fails Problem.premiums_too_large
}

test "premiums can add up to the largest amount, but not a penny more" {
  var programme = sample()
  rest = Money.units(Int.max_value()) - 2
  programme.objects.push(Object { ..programme.objects[0], id: "dear", premium: rest })
  expect loans_of(programme).size == 2
  programme.objects[0].premium = 2.01
  expect loans_of(programme) fails Problem.premiums_too_large
}

test "of several mistakes, the first is reported" {
  var programme = sample()
  vase = programme.objects[0]
  programme.objects.push(Object { ..vase, id: "urn", outbound: "x", premium: none })
  programme.objects.push(Object { ..vase, id: "jug", exhibition: "x" })
  expect loans_of(programme) fails Problem.bad_object("urn", :unknown_outbound)
  programme.objects += [programme.objects[2], vase]
  expect loans_of(programme) fails Problem.repeated_id("jug")
}

test "ids are compared exactly, and only within a list" {
  var programme = sample()
  for id in ["Vase", "vase ", "show", "in"] {
    programme.objects.push(Object { ..programme.objects[0], id })
  }

  expect loans_of(programme).size == 5
}

test "a value that's out of range is refused as it's read" {
  (piece, replacement, path) = each(
    (`"value": 60`, `"value": -1`, "objects[0].value"),
    (`"value": 60`, `"value": 60.001`, "objects[0].value"),
    (`"premium"`, `"premum"`, "objects[0].premum"),
    ("2027-03-01", "2027-02-29", "shipments[0].departs"),
    ("2027-03-01", "2027-03-11", "shipments[0]"),
    (`"closes": "2027-03-20"`, `"closes": "2027-03-09"`, "exhibitions[0]"),
  )
  _ = json.decode_strict<Programme>(march.replace(piece, replacement)) catch e {
    expect e.path == path
    return
  }

  panic("it was accepted")
}
