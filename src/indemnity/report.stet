// Writes a plan out for people to read.
import indemnity { Award, Bill, Cover, Day, Days, Money, Plan, Refusal }
import time { Date }
import unicode

// In bytes. It's ample for a title or an inventory number.
const longest_aligned_cell = 200

pub fn report(plan: Plan) -> Text {
  [
    "Cover, in the order that it was decided\n{awards_table(plan.awards)}",
    "Insurance bills\n{bills_table(plan.bills)}",
    binding_list(plan.binding),
  ].join("\n")
}

fn awards_table(awards: [Award]) -> Text {
  var rows: List<List<Text>> = [["Object", "Exhibition", "Stay", "Value", "Premium", "Cover"]]
  for award in awards {
    loan = award.loan
    rows.push([
      loan.object,
      loan.exhibition,
      days_text(loan.stay),
      money_text(loan.value),
      money_text(loan.premium),
      cover_text(award.cover),
    ])
  }

  lay_out(rows, [:left, :left, :left, :right, :right])
}

fn bills_table(bills: [Bill]) -> Text {
  var rows: List<List<Text>> = [["Exhibition", "Due", "Saved"]]
  for bill in bills {
    rows.push([bill.exhibition, money_text(bill.due), money_text(bill.saved)])
  }

  lay_out(rows, [:left, :right, :right])
}

// Lines the rows up in columns. One with a very long cell is set out by itself, or every other row
// would be padded to match it.
fn lay_out(rows: [List<Text>], alignments: [unicode.Align]) -> Text {
  aligned = unicode.format_table(rows.filter(row => fits_columns(row)), alignments)
  lines = aligned.lines()
  var text = "", next = 0
  for row in rows {
    if fits_columns(row) {
      text.add("{lines[next]}\n")
      next += 1
    } else {
      text.add(unicode.format_table([row], alignments))
    }
  }

  text
}

fn fits_columns(row: [Text]) -> Bool { row.all(cell => cell.size <= longest_aligned_cell) }

fn binding_list(runs: [Days]) -> Text {
  if runs.is_empty() { return "The ceiling never binds\n" }
  "The ceiling binds\n" + runs.map(run => "{days_text(run)}\n").join("")
}

fn cover_text(cover: Cover) -> Text {
  match cover {
    :guaranteed => "guaranteed"
    :commercial(refusal) => "commercial: {refusal_text(refusal)}"
    :unplaceable(refusal) => "UNPLACEABLE: {refusal_text(refusal)}"
  }
}

fn refusal_text(refusal: Refusal) -> Text {
  match refusal {
    :lender_declines => "the lender declines the guarantee"
    :over_shipment_limit(shipment, short_by) =>
      "{money_text(short_by)} over the limit of {shipment}"
    :over_ceiling(day, short_by) => "{money_text(short_by)} over the ceiling on {day_text(day)}"
  }
}

fn money_text(amount: Money) -> Text { amount.text().with_commas() }
fn day_text(day: Day) -> Text { Date.from_day_number(day).text() }
fn days_text(days: Days) -> Text { "{day_text(days.first)} to {day_text(days.last)}" }
