# Notes

## Open questions
1. **Is "by premium saved" a queue, or a total to maximise?** It's built as a queue:
   the largest premium is served first, and whatever doesn't fit is passed over. Each refusal then
   has a reason that a curator can check. But one object that saves 10,000 can keep out two that
   would have saved 8,000 each, so the bill isn't always the lowest possible.
2. **What does a shipment limit cap?** It's taken to cap the *guaranteed* value on one shipment.
   What's over it travels as booked, under commercial insurance. If it's meant to cap all the value
   on board, however it's covered, then objects would have to be rebooked or refused.
3. **Who wins when the lenders who insist don't all fit?** The larger quoted premium, and then the
   object that's listed first. Such an object needs no quote, and without one it ranks as 0. So a
   quote of 0.01 on one object can make two others unplaceable, where leaving it out would lose
   only one. The alternatives are a curator's own priority, or the list's order alone.
4. **Can one work stay on for a second exhibition?** An object has one exhibition, so the work has
   to be entered under one whose dates span both, which gets its whole bill. Under two ids, it's
   counted twice where its stays overlap, as they do if one shipment moves it. It can then be
   refused for want of the room that it takes itself, or have two sources of cover at once.
   The alternative is to let an object list several exhibitions, which share its premium.
5. **Is a shipment that brings some objects and takes others home one load or two?** It's taken as
   one, so its limit counts both, and 40 out and 40 in are over a limit of 60. If they're never on
   board together, enter two shipments. The alternative is to apply the limit to each direction.
6. **Should a refusal give every limit that's in the way?** It gives only the first, as things
   stood at the object's turn. An object that's over both a shipment's limit and the ceiling doesn't
   make the ceiling bind. So one worth 500, under a ceiling of 100, can be "1.00 over the limit" of
   its shipment in a report that says "The ceiling never binds". The alternative is to name both,
   and count those days as binding.
7. **What's saved on an object whose lender insists?** Its premium, if one is given and it's
   guaranteed, though that insurance could never have been bought. A missing premium is shown as
   0.00. The alternative is to leave these objects out of what's saved, and show no figure.
8. **Should ids that look alike be refused?** They're compared exactly, so `"vase"` and `"vase "`
   are two objects, which take cover twice and look the same in the report. An empty id is accepted
   too. The alternative is to refuse a blank id, or one that differs from another only in spaces,
   case or invisible characters.

## Rules that must always hold
1. The guaranteed value never exceeds the ceiling on any day, including days in transit.
2. No shipment carries more guaranteed value than its limit.
3. Every object gets exactly one answer, which holds from the day it leaves its lender to the day
   it's back: guaranteed, commercially insured or unplaceable. That includes all of its display.
4. No object gets cover that its lender refuses. One whose lender refuses commercial insurance is
   guaranteed or reported as unplaceable, and no other object is ever unplaceable.
5. Cover goes first to lenders who insist, then by premium saved, and then to the object that's
   listed first. No object misses out while there's room for it, or because of one that ranks below
   it.
6. An exhibition is billed the premiums of its own commercially insured objects, and nothing else.
7. The dates reported as binding are just those on which the ceiling is full, or has too little
   left for an object that it turned away.
8. A sound programme always gets a plan. One with a mistake is refused whole, for a mistake that it
   really has.
9. A refusal gives the first reason that applied at the object's turn: its lender, its inbound
   shipment, its outbound one, and then the ceiling, on the first of its stay's fullest days. The
   shortfall is exact.

## Other rules
- Only a programme's first mistake is reported. Repeated ids come first (of exhibitions, shipments
  and then objects), and then each object in turn.
- Ids are unique within each list. A work that comes back for a second visit needs a second id.
- An object may arrive on the day its display begins, and leave on the day it ends.
- An object can't use the same shipment both ways.
- A refusal goes by its object's turn, and binding dates by the finished plan. Raising a limit by
  the shortfall needn't let the object in: one that outranks it may take the room, or another limit
  may stop it. So plan again to be sure.
- A ceiling of 0 binds only on days when it turns something away.
- A row of the report with more than 200 bytes in one column is printed whole, but isn't lined up
  with the others.
- An optional field that's `null` counts as left out, so such a `limit` is no limit. An amount may
  be in quotes.
- An amount, and the total of all premiums, can be at most 92,233,720,368,547,758.07.
