// Wages, as whole numbers of cents.

// The most that a scale file can hold. In millionths of a cent, it still fits in an Int.
pub const max_wage = 999_999_999_999

pub type Wage = Int where 0 <= it <= max_wage

type Dollars = Decimal(2)

// Reads a wage such as 20, 20.5 or $41,600.00.
pub fn parse_wage(text: Str) -> Wage? {
  (whole, fraction) = text.trim_prefix("$").cut('.')
  places = fraction else "00"
  if not has_proper_commas(whole) or not (1 <= places.size <= 2) { return none }

  dollars = try Wage.of(try whole.replace(",", "").parse_digits(10))
  cents = try Wage.of(try places.pad_end(2, '0').parse_digits(10))
  Wage.of(dollars * 100 + cents)
}

// Commas may only separate thousands, so that 20,50 isn't taken for 2,050.
fn has_proper_commas(whole: Str) -> Bool {
  (first, some(rest)) = whole.cut(',') else return true
  1 <= first.size <= 3 and rest.split(',').all(group => group.size == 3)
}

pub fn dollars(cents: Int) -> Text { Dollars.units(cents).text() }
