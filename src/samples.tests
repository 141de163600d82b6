// Helpers that the tests of several modules share.
import time { Date }
import ./loans { Loan, Terms }
import ./units { Day, Days, Money }

pub fn loan(
  object: Str,
  value: Money,
  premium: Money = 1,
  terms: Terms = :either,
  first: Day = 0,
  last: Day = 9,
  inbound: Str = "in",
  outbound: Str = "out",
) -> Loan {
  Loan {
    object,
    exhibition: "show",
    value,
    premium,
    terms,
    stay: Days { first, last },
    inbound,
    outbound,
  }
}

pub fn date(text: Str) -> Date { Date.parse(text) else panic("{text} isn't a date") }
