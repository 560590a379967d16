const five_percent = Increase { form: :percent, amount: 50_000 }

expect five_percent.apply(unrounded(1010)) == 1060_500_000
expect Increase { form: :flat, amount: -10 }.apply(1060_500_000) == 1050_500_000
expect Increase { form: :flat, amount: -11 }.apply(unrounded(10)) is none
expect five_percent.apply(max_amount) is none

expect Rounding {}.round(1060_500_000) == 1061 and Rounding {}.round(1060_499_999) == 1060
expect Rounding { direction: :down }.round(1060_999_999) == 1060
expect Rounding { direction: :up }.round(1060_000_001) == 1061
expect Rounding { unit: :dollar }.round(unrounded(1050)) == 1100
expect Rounding { unit: :dollar }.round(max_amount) is none

expect five_percent.text() == "5%" and Increase { form: :percent, amount: 0 }.text() == "0%"
expect Increase { form: :percent, amount: -31_250 }.text() == "-3.125%"
expect Increase { form: :flat, amount: -5 }.text() == "-0.05"
