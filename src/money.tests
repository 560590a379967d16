expect parse_wage("20") == 2000 and parse_wage("20.5") == 2050 and parse_wage("0.07") == 7
expect parse_wage("$41,600.00") == 4_160_000
expect parse_wage("9,999,999,999.99") == max_wage

test "anything but a wage to the cent is refused" {
  text =
    each("", "$", "20.", ".5", "20.505", "20,50", ",200", "2000,000", "-1", "+1", "1.-5", "1e3")
  expect parse_wage(text) is none
}

test "a decimal comma isn't taken for a thousands separator" {
  expect parse_wage(each("0,500", "$0,500", "00,500", "0,000", "01,500", "0,500,000.00")) is none
}

test "a wage that a scale file can't hold is refused" {
  expect parse_wage(each("10000000000", "9223372036854775807", "99999999999999999999")) is none
}

test "a printed wage reads back" (wage: Wage) { expect parse_wage(dollars(wage)) == wage }

test "so does one with a dollar sign and commas" (wage: Wage) {
  expect parse_wage("${dollars(wage).with_commas()}") == wage
}
