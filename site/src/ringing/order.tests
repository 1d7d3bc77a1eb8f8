expect home.digits() == "123456"
expect home.through(11).through(8).digits() == "241635"
expect home.through(11).through(8).place_of(6) == 3

test "home has twelve different neighbors" {
  expect home.neighbors().map(order => order.digits()).sorted().join(" ")
    == "123465 123546 124356 124365 132456 132465 132546 213456 213465 213546 214356 214365"
}

test "standing still isn't a change, and nor is a leap of two places" {
  expect not home.leads_to(home)
  expect home.leads_to(home.through(0))
  expect not home.leads_to(home.through(0).through(1))
}

test "an order can be typed with spaces, but needs each bell once" {
  expect Order.parse(each("135246", "1 3 5 2 4 6", " 135 246 "))?.digits() == "135246"
  expect Order.parse(each("", "12345", "112345", "123457", "1234560", "1352466", "1,3,5,2,4,6"))
    is none
}
