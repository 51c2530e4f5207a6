import ./samples

test "a pen moves up to the largest pellet that fits" {
  silos = samples.silos()
  expect largest_pellet(silos, 0, 499.9) == 0
  expect largest_pellet(silos, 0, 500.0) == 1
  expect largest_pellet(silos, 0, 2500.0) == 2
}

// Two empty years are accepted, and the load lacks the largest size.
test "on order, a size has to last, or else be in the load and as safe as the present one" {
  (empty_years, expected) =
    each(([9, 9, 2], 2), ([9, 2, 3], 1), ([0, 2, 3], 1), ([2, 3, 3], 0), ([3, 3, 3], 1))
  var pellets: List<Size> = [0]
  moves = possible_moves(samples.silos(), pellets, [2500.0], [500, 500, 0])
  move_up_on_order(edit pellets, moves, 2, (silo, _, _) => empty_years[silo])
  expect pellets[0] == expected
}
