// Wages, as whole numbers of cents.

// The most that a scale file can hold. In millionths of a cent, it still fits in an Int.
pub const max_wage = 999_999_999_999

pub type Wage = Int where 0 <= it <= max_wage

type Dollars = Decimal(2)

// Reads a wage such as 20, 20.5 or $41,600.00.
pub fn parse_wage(text: Str) -> Wage? {
  (whole, fraction) = text.trim_prefix("$").cut('.')
  places = fraction else "00"
  if not (1 <= places.size <= 2) { return none }

  dollars = try Wage.of(try parse_dollars(whole))
  cents = try Wage.of(try places.pad_end(2, '0').parse_digits(10))
  Wage.of(dollars * 100 + cents)
}

// A number with commas has to be just as it would be printed, so that 20,50 isn't taken for 2,050,
// or 0,500 for 500.
fn parse_dollars(whole: Str) -> Int? {
  if not whole.has(',') { return whole.parse_digits(10) }
  dollars = try whole.bytes.filter(byte => byte != ',').parse_digits(10)
  if dollars.with_commas() == whole { dollars } else { none }
}

pub fn dollars(cents: Int) -> Text { Dollars.units(cents).text() }
