// Amounts of money and runs of days, which the rest of the library is stated in.
import time

// An exact amount in the museum's one currency.
pub type Amount = Decimal(2)
pub type Money = Amount where 0 <= it, "can't be negative"

// Days are numbered, so that the day before or after one is plain arithmetic.
pub type Day = time.DayNumber

// A run of days that includes both of its ends.
pub data Days { first: Day, last: Day } where first <= last

// Every day that a date can name.
pub const calendar = Days { first: -719_528, last: 2_932_896 }

pub fn Days.has(self, day: Int) -> Bool { @first <= day <= @last }
