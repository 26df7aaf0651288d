fn about(value: F64, variance: F64 = 1.0) -> Estimate { Estimate { value, variance } }

test "the surer of two numbers counts for more" {
  expect about(0.0, 1.0).combined(about(8.0, 3.0)) == about(2.0, 0.75)
}

test "doubts add up in a difference" {
  expect about(5.0, 1.0).minus(about(2.0, 3.0)) == about(3.0, 4.0)
}

test "one wild measurement moves an estimate a little, and the next one settles it" {
  expect not about(0.0, 2.0).agrees_with(about(1000.0, 2.0))
  unsettled = about(0.0, 2.0).unsettled_by(about(1000.0, 2.0))
  expect unsettled.value == 4.0

  next = about(each(0.0, 1000.0), 2.0)
  expect unsettled.agrees_with(next)
  expect (unsettled.combined(next).value - next.value).abs() < 0.01
}

test "a consensus leaves out what's far from the rest" {
  expect consensus([about(1.0), about(900.0), about(3.0)]) == about(2.0, 0.5)
  expect consensus([about(1.0), about(900.0, 0.1)]) == about(900.0, 0.1)
  expect consensus([]) is none
}

test "an average remembers only so much" {
  var average = Average { value: 1.0, weight: 1000.0 }
  average.add(5.0, 1.0, memory: 3.0)
  expect average == Average { value: 2.0, weight: 4.0 }
}
