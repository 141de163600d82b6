// Generates small and crowded programmes, all of them sound.
import time { Date }
import ./loans { Terms }
import ./programme { Display, Exhibition, Object, Programme, Shipment }
import ./samples { date }
import ./units { Money }

// A world lasts from day 0 to this one.
const last_day = 13

type NearDay = Int where 0 <= it <= last_day
type Small = Int where 0 <= it <= 9
type ShowIndex = Int where 0 <= it < 3

table Era     | start: Str {
  leap_day    | "2028-02-24"
  around_1970 | "1969-12-26"  // Day numbers change sign here.
  first_dates | "0000-01-01"
  last_dates  | "9999-12-18"
}

// What 1 stands for in a value, a limit or the ceiling. With `vast`, two values can overflow.
table Scale | hundredths: Int {
  pennies   | 1
  pounds    | 100
  vast      | 1_024_819_115_206_086_000
}

// With so few choices, amounts often tie, fit exactly, or miss by a penny.
table Change | hundredths: Int {
  whole      | 0
  penny      | 1
  half       | 50
  penny_less | 99
}

data Price { whole: Small, change: Change }
data Span { one_end: NearDay, other_end: NearDay }
data Trip { departs: NearDay, days: Small, limit: Price? }

// The numbers pick from whatever would be sound for the object, counting around.
data Request {
  show: ShowIndex,
  value: Price,
  terms: Terms,
  premium: Price,
  is_quoted: Bool,  // This only matters if the lender insists.
  display: Span?,
  inbound: Small,
  outbound: Small,
}

pub data World {
  era: Era,
  scale: Scale,
  ceiling: Price,
  shows: [Span; 3],
  trips: [Trip; 6],
  requests: List<Request>,
}

fn Price.money(self, scale: Scale) -> Money {
  Money.units(@whole * scale.hundredths + if scale is :pennies { 0 } else { @change.hundredths })
}

fn World.day(self, n: Int) -> Date {
  date(@era.start).plus_days(n) else panic("it's within the calendar")
}

fn World.exhibitions(self) -> List<Exhibition> {
  List.filled_by(@shows.size, at => {
    show = @shows[at]
    Exhibition {
      id: ["west", "east", "north"][at],
      opens: @day(min(show.one_end, show.other_end)),
      closes: @day(max(show.one_end, show.other_end)),
    }
  })
}

// The last two have no limit, and are early and late enough for any object.
fn World.shipments(self) -> List<Shipment> {
  trips = List.filled_by(@trips.size, at => Shipment {
    id: "trip{at}",
    departs: @day(@trips[at].departs),
    arrives: @day(min(@trips[at].departs + @trips[at].days % 3, last_day)),
    limit: @trips[at].limit.map(limit => limit.money(@scale)),
  })

  trips + [
    Shipment { id: "earliest", departs: @day(0), arrives: @day(0) },
    Shipment { id: "latest", departs: @day(last_day), arrives: @day(last_day) },
  ]
}

fn pick<T: Copy>(choices: [T], n: Int) -> T { choices[n % choices.size] }

fn World.object(self, id: Str, request: Request) -> Object {
  exhibition = @exhibitions()[request.show]
  open_days = exhibition.opens.through(exhibition.closes)
  display = request.display.map(span => {
    (one, other) = (pick(open_days, span.one_end), pick(open_days, span.other_end))
    if one <= other { Display { from: one, to: other } } else { Display { from: other, to: one } }
  })

  in_time = @shipments()
    .filter(trip => trip.arrives <= (display?.from else exhibition.opens) and trip.id != "latest")
  inbound = pick(in_time, request.inbound)
  late_enough = @shipments()
    .filter(trip => trip.departs >= (display?.to else exhibition.closes) and trip.id != inbound.id)
  is_quoted = request.is_quoted or request.terms != :guarantee_only
  Object {
    id,
    exhibition: exhibition.id,
    value: request.value.money(@scale),
    terms: request.terms,
    premium: if is_quoted { request.premium.money(:pounds) } else { none },
    inbound: inbound.id,
    outbound: pick(late_enough, request.outbound).id,
    display,
  }
}

pub fn World.programme(self) -> Programme {
  Programme {
    ceiling: @ceiling.money(@scale),
    exhibitions: @exhibitions(),
    shipments: @shipments(),
    // The ids are in no order, so that a tie that went by id would be seen.
    objects: List.filled_by(@requests.size, at => @object("{at * 7 % 5}.{at}", @requests[at])),
  }
}
