// Hours are exact decimals, so that totals add up to the last hundredth.

pub type Hours = Decimal(2)

pub type DayHours = Hours where 0 < it <= 24, "Enter the hours for one day, such as 2.5, up to 24."

// Leaves out the zeros at the end, as in "2.5".
fn number(hours: Hours) -> Text {
  full = "{hours}"
  full.strip_suffix(".00") else full.strip_suffix("0") else full
}

pub fn text(hours: Hours) -> Text { "{number(hours)} h" }

expect [text(0), text(0.25), text(2.5), text(100)] == ["0 h", "0.25 h", "2.5 h", "100 h"]

// For the width of a bar. It's rounded down, and is 0 if the whole is.
pub fn percent(part: Hours, whole: Hours) -> Int {
  if whole == 0 { 0 } else { part.units * 100 / whole.units }
}
