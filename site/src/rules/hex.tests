expect origin.within(0) == [origin]
expect origin.within(1).size == 7
expect Cell { nw: 5, ne: -2 }.within(4).size == 61

expect origin.distance_to(Cell { nw: 3, ne: 3 }) == 3
expect origin.distance_to(Cell { nw: 2, ne: -2 }) == 4

test "a straight line is found ahead, and never behind" (heading: Heading) {
  far = origin.step(heading).step(heading)
  expect origin.heading_to(far) == heading
  expect far.heading_to(origin) is none
}

expect origin.heading_to(origin) is none
expect origin.heading_to(Cell { nw: 2, ne: 1 }) is none
