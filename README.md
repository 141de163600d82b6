# Museum Indemnity Ceiling

A library, and a small command, that shares a fixed ceiling of government cover among borrowed
objects. It says which are guaranteed, which need commercial insurance and which can't be placed,
what each exhibition pays, and when the ceiling binds.

Objects are served in turn: first those whose lenders insist on the guarantee, then by the largest
premium, and then as listed. Each is guaranteed if there's still room under the ceiling on every day
of its stay, and within the limits of both of its shipments. This is a queue, so the total bill
isn't always the lowest possible (see the open questions in NOTES.md).

The ceiling *binds* on a day when loans have filled it, or when what's left is too little for an
object that it turned away and whose stay includes that day.

## The command

    stet build src/indemnity/main.stet -o tmp/indemnity
    tmp/indemnity examples/season.json

It reads standard input if no file is named. That example prints:

    Cover, in the order that it was decided
    Object      Exhibition  Stay                              Value    Premium  Cover
    letter      Delft       2027-02-20 to 2027-06-18  60,000,000.00       0.00  guaranteed
    armour      Edo         2027-06-10 to 2027-10-05  45,000,000.00       0.00  UNPLACEABLE: 5,000,000.00 over the ceiling on 2027-06-10
    screen      Edo         2027-06-10 to 2027-10-05  30,000,000.00  75,000.00  guaranteed
    courtyard   Delft       2027-02-20 to 2027-06-18  25,000,000.00  50,000.00  commercial: 5,000,000.00 over the limit of from-hague
    wave        Edo         2027-06-10 to 2027-08-07  12,000,000.00  18,000.00  commercial: 2,000,000.00 over the ceiling on 2027-06-10
    tulip-vase  Delft       2027-02-20 to 2027-06-18   2,000,000.00   4,250.50  commercial: the lender declines the guarantee

    Insurance bills
    Exhibition        Due      Saved
    Delft       54,250.50       0.00
    Edo         18,000.00  75,000.00

    The ceiling binds
    2027-06-10 to 2027-06-18

The exit code is 0 if every object has cover, 1 if any is unplaceable (as here), 2 for bad input and
3 if the report can't be written. If a pipe's reader goes away first, it's 141.

## The programme

A programme is JSON with a `ceiling` and three lists, as in
[examples/season.json](examples/season.json). Amounts are in one currency, with up to two decimal
places. Dates are YYYY-MM-DD, and ranges include both ends. An unknown field is an error.

| List | Fields |
|-|-|
| `exhibitions` | `id`, `opens`, `closes` |
| `shipments` | `id`, `departs`, `arrives`, and optionally `limit`, the most guaranteed value it may carry |
| `objects` | `id`, `exhibition`, `value`, `terms`, `premium`, `inbound`, `outbound`, and optionally `display` |

- `terms` is what the lender accepts: `guarantee_only`, `either` or `commercial_only`.
- `premium` is the commercial price for the whole stay. With `guarantee_only` it may be left out.
- `inbound` and `outbound` name shipments. The object's *stay* runs from the day the first departs
  to the day the second arrives.
- `display` has `from` and `to`, for an object that's shown for only part of its exhibition. An
  object has to be at the museum for all of its display.

## The library

In your own Stet project, run `stet add DIR museum/indemnity`, where DIR is this folder, and write
`import museum/indemnity`. [indemnity.stet](indemnity.stet) names all that you can use.

Call `plan` with a `Programme`, built in code or read from JSON. It returns the `awards`, `bills`
and `binding` days, or fails with a `Problem`, and does no input or output. A plan's days are
numbers, which `time.Date.from_day_number` turns into dates.
[examples/bills.stet](examples/bills.stet) is a whole program that uses it. Read JSON as it does,
with `json.decode_strict`: `json.decode` would skip a misspelled `limit`.

## What's proved, and what's tested

Proved of `plan`, for every `Programme`:
- It ends, and doesn't crash or overflow, unless memory runs out.
- It returns a plan just when the programme is sound, as [src/soundness.stet](src/soundness.stet)
  defines it. Any other is refused, for a mistake that it really has. If that mistake is an
  object's, no object listed before it has one.

Proved, for every plan that it returns:
- The guaranteed value never exceeds the ceiling on any day, including days in transit, nor the
  limit of any shipment.
- Every object has exactly one answer for its whole stay, which includes all of its display.
- No lender gets cover that it refuses. An object whose lender insists is guaranteed or unplaceable,
  and no other is unplaceable.
- Lenders who insist are served first, then larger premiums, and then the object listed first. An
  object is guaranteed just when its lender allows it and those before it have left room.
- No object that could be guaranteed is left out if it would still fit at the end, and none is
  unplaceable because of one that could have been insured commercially.
- A refusal gives the first reason that applied at the object's turn: its lender, its inbound
  shipment, its outbound one, or the ceiling on the first of its stay's fullest days. The shortfall
  is exact for that turn, and at least as much is still lacking in the finished plan. It isn't a
  promise that raising the limit by that much would let the object in.
- Each bill is the sum of its own exhibition's commercial premiums, and what it shows as saved is
  the sum of the guaranteed objects' premiums.
- The binding days are exactly those described above. They come in order, with neighbours joined,
  and include every day that a refusal names.

Proved of the command: it hands its reader the file that's named, and plans the programme that's
read. It then always tries to write, and makes a report of no other plan. If it runs to its end,
its exit code is 0 or 1 by whether that plan has an unplaceable object, or 3 if writing fails. A
programme that can't be read or is refused gives 2, and no report. The reader, and what's written,
are only tested.

The proofs begin at a `Programme` and end at a `Plan`, and rely on Stet's standard library, such as
its sorting and its dates. They don't say that the total bill is the lowest possible.

Checked at run time, whenever such a value is read or built: that no amount is negative, and that no
exhibition, shipment or display ends before it begins. In JSON that's bad input, and in a caller's
own code it's a panic.

Only tested:
- Reading JSON and the options, and the wording of each mistake, by examples.
- Which id is named when several are repeated, by examples.
- The printed report. It's compared with a slow model that works a day at a time, and so is the
  `Plan` itself. The generated programmes have pennies and vast amounts, exhibitions with different
  dates, objects with no premium or no display, and dates at both ends of the calendar. Ids
  that are thousands of letters long are printed whole, and don't pad the other rows.
- Size. A script runs 100,000 objects over 20 years through the command, which takes under a second.
  The time grows as the number of objects times the number of different travel dates within a stay,
  so it's about 2 seconds if those objects all stay for years, each with its own dates.
- That another project can add the library and call it, by a script.
