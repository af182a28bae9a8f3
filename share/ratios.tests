const ratios = Ratios { infants: 3, toddlers: 5, twos: 7, preschool: 10, school_age: 15 }

test "each age group has its own ratio, and the adults needed round up" {
  expect ratios.adults_needed(Children {}) == 0
  expect ratios.adults_needed(Children { infants: 3 }) == 1
  expect ratios.adults_needed(Children { infants: 4 }) == 2
  expect ratios.adults_needed(Children { toddlers: 31 }) == 7
  expect ratios.adults_needed(Children { twos: 31 }) == 5
  expect ratios.adults_needed(Children { preschool: 31 }) == 4
  expect ratios.adults_needed(Children { school_age: 31 }) == 3
}

test "one younger child sets the ratio for everyone in the room" {
  expect ratios.adults_needed(Children { preschool: 10 }) == 1
  expect ratios.adults_needed(Children { infants: 1, preschool: 9 }) == 4
  expect ratios.adults_needed(Children { toddlers: 1, twos: 2, school_age: 8 }) == 3
}
