// Compares `plan` with a slow model that works a day at a time, on small and crowded programmes.
import time { Date }
import ./loans { Cover, Refusal, Terms }
import ./programme { Display, Exhibition, Object, Shipment }
import ./samples { date }
import ./units { Money }

// Shipment n leaves on day 2n and arrives the next day, or the same day if n is odd.
const shipment_count = 6
const day_count = 12

type Small = Int where 0 <= it <= 9
type Trip = Int where 0 <= it < shipment_count

data Request { is_east: Bool, value: Small, premium: Small, terms: Terms, one: Trip, other: Trip }
data World { ceiling: Small, limits: [Small?; shipment_count], requests: List<Request> }

// These days include a leap day.
fn nth_day(n: Int) -> Date {
  date("2028-02-24").plus_days(n) else panic("it's within the calendar")
}

fn departure(trip: Int) -> Int { 2 * trip }
fn arrival(trip: Int) -> Int { 2 * trip + 1 - trip % 2 }

fn Request.inbound(self) -> Int { min(min(@one, @other), shipment_count - 2) }
fn Request.outbound(self) -> Int { max(max(@one, @other), @inbound() + 1) }

fn Request.exhibition(self) -> Str {
  if @is_east { "east" } else { "west" }
}

fn Request.is_away(self, day: Int) -> Bool { departure(@inbound()) <= day <= arrival(@outbound()) }

fn World.programme(self) -> Programme {
  Programme {
    ceiling: Money(@ceiling),
    exhibitions: ["east", "west"].map(id => Exhibition {
      id,
      opens: nth_day(0),
      closes: nth_day(day_count),
    }),
    shipments: List.filled_by(shipment_count, trip => Shipment {
      id: "trip {trip}",
      departs: nth_day(departure(trip)),
      arrives: nth_day(arrival(trip)),
      limit: @limits[trip].map(limit => Money(limit)),
    }),
    objects: List.filled_by(@requests.size, at => {
      request = @requests[at]
      Object {
        id: "{at}",
        exhibition: request.exhibition(),
        value: Money(request.value),
        terms: request.terms,
        premium: Money(request.premium),
        inbound: "trip {request.inbound()}",
        outbound: "trip {request.outbound()}",
        display: Display {
          from: nth_day(arrival(request.inbound())),
          to: nth_day(departure(request.outbound())),
        },
      }
    }),
  }
}

// The positions of the requests, in the order that they should be served.
fn World.turns(self) -> List<Int> {
  var turns = List<Int>()
  for insists in [true, false] {
    for premium in reverse 0..10 {
      for at, request in @requests {
        if (request.terms == :guarantee_only) == insists and request.premium == premium {
          turns.push(at)
        }
      }
    }
  }

  turns
}

fn value_away(requests: [Request], day: Int) -> Int {
  requests.filter(request => request.is_away(day)).sum(request => Int(request.value))
}

fn World.refusal(self, granted: [Request], request: Request) -> Refusal? {
  if request.terms == :commercial_only { return :lender_declines }
  for trip in [request.inbound(), request.outbound()] {
    limit = @limits[trip] else continue
    aboard = granted.filter(other => other.inbound() == trip or other.outbound() == trip)
    excess = aboard.sum(other => Int(other.value)) + request.value - limit
    if excess > 0 {
      return :over_shipment_limit(shipment: "trip {trip}", short_by: Money(excess))
    }
  }

  var refusal: Refusal? = none, worst = 0
  for day in 0..day_count {
    excess = value_away(granted, day) + request.value - @ceiling
    if request.is_away(day) and excess > worst {
      worst = excess
      refusal = :over_ceiling(day: nth_day(day).day_number(), short_by: Money(excess))
    }
  }

  refusal
}

test "a plan agrees with the model" (world: World) {
  var covers = List<(Text, Cover)>(), granted = List<Request>(), turned_away = List<Request>()
  var bills = [Bill { exhibition: "east" }, Bill { exhibition: "west" }]
  for at in world.turns() {
    request = world.requests[at]
    edit bill = bills[if request.is_east { 0 } else { 1 }]
    refusal = world.refusal(granted, request) else {
      covers.push(("{at}", :guaranteed))
      granted.push(request)
      bill.saved += Money(request.premium)
      continue
    }

    if refusal is :over_ceiling(_, _) { turned_away.push(request) }
    if request.terms == :guarantee_only {
      covers.push(("{at}", :unplaceable(refusal)))
    } else {
      covers.push(("{at}", :commercial(refusal)))
      bill.due += Money(request.premium)
    }
  }

  var binding = List<Date>()
  for day in 0..day_count {
    covered = value_away(granted, day)
    is_short =
      turned_away.any(request => request.is_away(day) and covered + request.value > world.ceiling)
    if is_short or 0 < covered == world.ceiling { binding.push(nth_day(day)) }
  }

  actual = plan(world.programme())
  expect actual.awards.map(award => (award.loan.object, award.cover)) == covers
  expect actual.bills == bills
  expect actual.binding.flat_map(
    run => Date.from_day_number(run.first).through(Date.from_day_number(run.last))
  ) == binding
  for at in 1..actual.binding.size {
    expect actual.binding[at - 1].last + 1 < actual.binding[at].first
  }
}
