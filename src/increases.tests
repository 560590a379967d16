const five_percent = Increase { form: :percent, amount: 50_000 }

expect five_percent.apply(unrounded(1010)) == 1060_500_000
expect Increase { form: :flat, amount: -10 }.apply(1060_500_000) == 1050_500_000
expect Increase { form: :flat, amount: -11 }.apply(unrounded(10)) is none
expect five_percent.apply(max_amount) is none

expect Rounding {}.round(1060_500_000) == 1061 and Rounding {}.round(1060_499_999) == 1060
expect Rounding { direction: :down }.round(1060_999_999) == 1060
expect Rounding { direction: :up }.round(1060_000_001) == 1061
expect Rounding { unit: :dollar }.round(unrounded(1050)) == 1100
expect Rounding { unit: :dollar }.round(max_amount) is none

expect five_percent.text() == "5%" and Increase { form: :percent, amount: 0 }.text() == "0%"
expect Increase { form: :percent, amount: -31_250 }.text() == "-3.125%"
expect Increase { form: :flat, amount: -5 }.text() == "-0.05"

fn raised(joint: Joint, wage: Wage) -> Unrounded? {
  TwoPart { joint, hundredths: 300, cents: 90 }.apply(unrounded(wage))
}

expect raised(:flat_first, 2001) == 2153_730_000 and raised(:percent_first, 2001) == 2151_030_000
expect raised(:at_least, 2001) == 2091_000_000 and raised(:at_least, 4001) == 4121_030_000
expect raised(:at_most, 2001) == 2061_030_000 and raised(:at_most, 4001) == 4091_000_000
expect raised(:at_most, max_wage - 90) == max_amount and raised(:at_least, max_wage - 90) is none

expect Joint.all.map(joint => TwoPart { joint, hundredths: 250, cents: 100 }.text())
  == ["1.00 then 2.5%", "2.5% then 1.00", "2.5% min 1.00", "2.5% max 1.00"]
