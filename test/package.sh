#!/bin/sh
# Adds the library to a new project, as README.md says to, and calls it from there.
set -eu

library=$(cd "$(dirname "$0")/.." && pwd)
scratch=$(mktemp -d)
trap 'rm -rf "$scratch"' EXIT
cd "$scratch"

stet new . tool empty
stet add "$library" museum/indemnity
cat > src/main.stet <<'END'
import museum/indemnity { Display, Exhibition, Object, Problem, Programme, Shipment, plan }
import time { Date }

fn march(day: Int) -> Date { Date.of(2027, 3, day) else panic("March has that day") }

fn main() {
  vase = Object {
    id: "vase",
    exhibition: "show",
    value: 101,
    terms: :either,
    premium: 2.50,
    inbound: "in",
    outbound: "out",
    display: Display { from: march(11), to: march(19) },
  }

  var programme = Programme {
    ceiling: 100,
    exhibitions: [Exhibition { id: "show", opens: march(10), closes: march(20) }],
    shipments: [
      Shipment { id: "in", departs: march(1), arrives: march(2) },
      Shipment { id: "out", departs: march(30), arrives: march(31) },
    ],
    objects: [vase],
  }

  planned = plan(programme)
  if planned.awards[0].cover is :commercial(:over_ceiling(_, short_by)) {
    Console.print("{planned.awards[0].loan.object} is {short_by} over")
  }

  Console.print("{planned.bills[0].due} is due")
  Console.print("it binds until {Date.from_day_number(planned.binding[0].last)}")

  programme.objects.push(vase)
  _ = plan(programme) catch Problem(problem) { Console.print("{problem}") }
}
END

stet run > out
diff - out <<'END'
vase is 1.00 over
2.50 is due
it binds until 2027-03-31
the id "vase" is used twice in one list
END
