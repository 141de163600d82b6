// What the museum plans to borrow, and the checks that turn it into loans and limits.
import json { Json }
import time { Date }
import ./allocation { Limits }
import ./loans { Loan, Terms }
import ./soundness { has_problem, is_first_mistake, is_sound, is_sound_object, premium_total }
import ./units { Days, Money }

pub data Programme is Json {
  ceiling: Money,
  exhibitions: List<Exhibition>,
  shipments: List<Shipment>,
  objects: List<Object>,
}

pub data Exhibition { id: Text, opens: Date, closes: Date }
  where opens <= closes, "closes before it opens"

pub data Shipment {
  id: Text,
  departs: Date,
  arrives: Date,
  limit: Money? = none,  // The most guaranteed value that it may carry.
} where departs <= arrives, "arrives before it departs"

pub data Object {
  id: Text,
  exhibition: Text,
  value: Money,
  terms: Terms,
  premium: Money? = none,  // Only a lender who insists on the guarantee needs no quote.
  inbound: Text,
  outbound: Text,
  display: Display? = none,  // For an object that's shown for only part of its exhibition.
}

pub data Display { from: Date, to: Date } where from <= to, "ends before it begins"

pub type Problem =
  | repeated_id(id: Text)
  | bad_object(id: Text, mistake: Mistake)
  | premiums_too_large

// Of an object's mistakes, the one that's highest here is reported.
pub table Mistake    | message: Str {
  unknown_exhibition | "its exhibition isn't listed"
  unknown_inbound    | "its inbound shipment isn't listed"
  unknown_outbound   | "its outbound shipment isn't listed"
  same_shipment      | "it arrives and leaves on the same shipment"
  no_premium         | "it needs a premium, since its lender accepts commercial insurance"
  shown_while_closed | "it's on display while its exhibition is closed"
  arrives_late       | "it arrives after it goes on display"
  leaves_early       | "it leaves before its display ends"
}

Problem is Shown {
  fn text(self) -> Text {
    match self {
      :repeated_id(id) => "the id {json.quote(id)} is used twice in one list"
      :bad_object(id, mistake) => "object {json.quote(id)}: {mistake.message}"
      :premiums_too_large => "the premiums add up to more than {Money.units(Int.max_value())}"
    }
  }
}

// Whether the loan has the object's details, and lasts for both of its journeys.
pub spec fn Programme.is_loan_of(self, loan: Loan, object: Object) -> Bool {
  loan.object == object.id
    and loan.exhibition == object.exhibition
    and loan.value == object.value
    and loan.terms == object.terms
    and loan.premium == (object.premium else 0)
    and loan.inbound == object.inbound
    and loan.outbound == object.outbound
    and every shipment in @shipments {
      (shipment.id != object.inbound or loan.stay.first == shipment.departs.day_number())
        and (shipment.id != object.outbound or loan.stay.last == shipment.arrives.day_number())
    }
}

// Whether the loan's stay includes all the days on which its object is on display.
pub spec fn Programme.lasts_for_display(self, loan: Loan) -> Bool {
  every object in @objects { object.id != loan.object or @spans_display(loan, object) }
}

spec fn Programme.spans_display(self, loan: Loan, object: Object) -> Bool {
  every exhibition in @exhibitions {
    exhibition.id != object.exhibition
      or (loan.stay.has((object.display?.from else exhibition.opens).day_number())
        and loan.stay.has((object.display?.to else exhibition.closes).day_number()))
  }
}

// Returns a loan for each object, or fails with the first Problem.
pub fn loans_of(programme: Programme) -> List<Loan> {
  claim succeeds == is_sound(programme)
  claim if fails problem { has_problem(programme, problem) }
  claim if fails :bad_object(id, mistake) { is_first_mistake(programme, id, mistake) }
  claim if succeeds {
    result.size == programme.objects.size
      and every at, loan in result { programme.is_loan_of(loan, programme.objects[at]) }
  }

  claim if succeeds {
    every loan in result { programme.lasts_for_display(loan) }
  }

  exhibitions = by_id(programme.exhibitions, exhibition => exhibition.id)
  shipments = by_id(programme.shipments, shipment => shipment.id)
  _ = by_id(programme.objects, object => object.id)

  var loans = List<Loan>(), premiums: Money = 0
  for at, object in programme.objects {
    invariant loans.size == at
      and every i, done in loans { programme.is_loan_of(done, programme.objects[i]) }
    invariant every i, done in loans { programme.spans_display(done, programme.objects[i]) }
    invariant every i in 0..at { is_sound_object(programme, programme.objects[i]) }
    invariant premiums.units == premium_total(programme.objects[..at])

    loan = object.loan(exhibitions, shipments) catch mistake {
      fail Problem.bad_object(object.id, mistake)
    }

    // Every bill is a part of this total, so none can overflow.
    premiums = premiums.checked_add(loan.premium) else fail Problem.premiums_too_large
    loans.push(loan)
  }

  loans
}

pub fn limits_of(programme: Programme) -> Limits {
  claim succeeds == programme.shipments.all_distinct(shipment => shipment.id)
  claim if succeeds { result.ceiling == programme.ceiling }
  claim if succeeds {
    every shipment in programme.shipments { result.shipments.get(shipment.id) == shipment.limit }
  }

  var limits = Limits { ceiling: programme.ceiling }
  shipments = by_id(programme.shipments, shipment => shipment.id)
  for id, shipment in shipments {
    invariant every key, listed in shipments {
      limits.shipments.get(key) == if _rest.has(key) { none } else { listed.limit }
    }

    if shipment.limit is some(limit) { limits.shipments[id] = limit }
  }

  limits
}

fn by_id<T: Copy + Owned>(items: [T], id_of: fn(T) -> Text) -> Map<Text, T> {
  claim succeeds == items.all_distinct(id_of)
  claim if fails problem {
    problem is :repeated_id(id) and items.count(item => id_of(item) == id) > 1
  }

  claim if succeeds {
    every id, listed in result {
      any item in items { id_of(item) == id and identical(item, listed) }
    }
  }

  claim if succeeds {
    every item in items { identical(result.get(id_of(item)), some(item)) }
  }

  var found = Map<Text, T>()
  for at, item in items {
    invariant every key: Text {
      found.has(key) == items[..at].any(done => id_of(done) == key)
    }

    id = id_of(item)
    if found.has(id) { fail Problem.repeated_id(id) }
    found[id] = item
  }

  found
}

fn Object.loan(self, exhibitions: Map<Text, Exhibition>, shipments: Map<Text, Shipment>) -> Loan {
  exhibition = exhibitions.get(@exhibition) else fail Mistake.unknown_exhibition
  inbound = shipments.get(@inbound) else fail Mistake.unknown_inbound
  outbound = shipments.get(@outbound) else fail Mistake.unknown_outbound
  if @inbound == @outbound { fail Mistake.same_shipment }
  if @premium is none and @terms is not :guarantee_only { fail Mistake.no_premium }

  display = @display else Display { from: exhibition.opens, to: exhibition.closes }
  if display.from < exhibition.opens or display.to > exhibition.closes {
    fail Mistake.shown_while_closed
  }

  if inbound.arrives > display.from { fail Mistake.arrives_late }
  if outbound.departs < display.to { fail Mistake.leaves_early }

  Loan {
    object: @id,
    exhibition: @exhibition,
    value: @value,
    premium: @premium else 0,
    terms: @terms,
    stay: Days { first: inbound.departs.day_number(), last: outbound.arrives.day_number() },
    inbound: @inbound,
    outbound: @outbound,
  }
}
