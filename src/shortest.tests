fn tries_dollars(wages: Str) -> Bool {
  proposed = proposal.parse("grade,step,a,b,c,d\nA,1,{wages}")
  methods(proposed, each(FirstYear.all)).any(method => method.rounding.unit == :dollar)
}

test "rounding to the dollar is tried just if most wages are whole dollars of 100.00 or more" {
  expect tries_dollars("100,100,100,99.50") and tries_dollars("100,,,")
  expect not tries_dollars("99,99,100,100") and not tries_dollars("100.01,100.01,100,100")
}
