// Wages, as whole numbers of cents.

// The most that a scale file can hold. In millionths of a cent, it still fits in an Int.
pub const max_wage = 999_999_999_999

pub type Wage = Int where 0 <= it <= max_wage

type Dollars = Decimal(2)

// Whether the text is one of the ways to write this many cents.
pub spec fn spells(text: [u8], cents: Int) -> Bool {
  (whole, fraction) = (if text.starts_with("$") { text[1..] } else { text }).cut('.')
  (dimes, pennies) = (cents % 100 / 10, cents % 10)
  spells_dollars(whole, cents / 100) and match fraction {
    none => dimes == 0 and pennies == 0
    some([first]) => digit_of(first) == dimes and pennies == 0
    some([first, second]) => digit_of(first) == dimes and digit_of(second) == pennies
    else => false
  }
}

spec fn spells_dollars(whole: [u8], dollars: Int) -> Bool {
  (whole.parse_digits(10) is some(number) and number == dollars)
    or (dollars >= 0 and whole == decimal_with_commas(dollars))
}

// Reads a wage such as 20, 20.5 or $41,600.00.
pub fn parse_wage(text: Str) -> Wage? {
  claim every wage: Wage { (result == wage) == spells(text, wage) }

  (whole, fraction) = text.trim_prefix("$").cut('.')
  places = fraction else "00"
  if not (1 <= places.size <= 2) { return none }

  dollars = try Wage.of(try parse_dollars(whole))
  cents = try Wage.of(try places.pad_end(2, '0').parse_digits(10))
  Wage.of(dollars * 100 + cents)
}

// A number with commas has to be just as it would be printed, so that 20,50 isn't taken for 2,050,
// or 0,500 for 500.
fn parse_dollars(whole: Str) -> Int? {
  claim every number: Int { (result == number) == spells_dollars(whole, number) }

  prove every number: Int {
    if number >= 0 and whole == decimal_with_commas(number) {
      whole.bytes.filter(byte => byte != ',').parse_digits(10) == number
    }
  } by {
    decimal_without_commas(number)
  }

  if not whole.has(',') { return whole.parse_digits(10) }
  dollars = try whole.bytes.filter(byte => byte != ',').parse_digits(10)
  if dollars.with_commas() == whole { dollars } else { none }
}

pub fn dollars(cents: Int) -> Text {
  claim if cents >= 0 { spells(result, cents) } by {
    number_reads_back(cents / 100, 0)
    number_reads_back(cents % 100, 2)
  }

  Dollars.units(cents).text()
}
