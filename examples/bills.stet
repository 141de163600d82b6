// Uses the library directly, to compare the example season's bills under two ceilings.
import indemnity { Money, Programme, plan }
import json

const season: Str = embed "season.json"

fn main() {
  var programme = json.decode_strict<Programme>(season)
  for ceiling in [100_000_000, 150_000_000] {
    programme.ceiling = Money(ceiling)
    for bill in plan(programme).bills {
      Console.print("Under {programme.ceiling}, {bill.exhibition} pays {bill.due}")
    }
  }
}
