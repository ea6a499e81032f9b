// The main line has offices 0 to 7, the express branch 8 and 9, and the scenic one 10 to 13.
const circuit = Circuit {
  main: 8,
  express: 2,
  scenic: 4,
  hills: [Hill { foot: 11, needs: 8 }, Hill { foot: 5, needs: 4 }],
}

fn on_main(office: Int) -> Position { Position { branch: :express, along: 2 + office } }

// The offices beside a train of three cars after a launch, or none if it rolls back.
fn halt(lead: Position, strength: Strength, branch: Branch) -> List<Int>? {
  :stops(end) = circuit.outcome(lead, Launch { strength, branch }) else return none
  List.filled_by(3, car => circuit.office_beside(end, car))
}

test "a launch coasts as many offices as its strength" {
  expect halt(on_main(2), 1, :express) == [3, 2, 1]
  expect halt(on_main(2), 5, :scenic) == [7, 6, 5]
}

test "the junction sends the train down the chosen branch, and both rejoin the main line" {
  expect halt(on_main(7), 1, :express) == [8, 7, 6]
  expect halt(on_main(7), 1, :scenic) == [10, 7, 6]
  expect halt(on_main(7), 3, :express) == [0, 9, 8]
  expect halt(on_main(4), 8, :scenic) == [0, 13, 12]
}

test "a train that has entered a branch stays on it when the junction is switched" {
  expect halt(Position { branch: :scenic, along: 0 }, 1, :express) == [11, 10, 7]
}

test "a weak launch rolls back only if it reaches the hill" {
  expect halt(on_main(3), 2, :express) == [5, 4, 3]
  expect halt(on_main(3), 3, :express) is none
  expect halt(on_main(3), 4, :express) == [7, 6, 5]
}

test "clearing one hill isn't enough if a higher one follows on the chosen branch" {
  launch = Launch { strength: 7, branch: :scenic }
  expect circuit.outcome(on_main(5), launch) == :rolls_back(Hill { foot: 11, needs: 8 })
  expect halt(on_main(5), 7, :express) == [2, 1, 0]
}

test "of two hills that are too steep, the nearer one turns the train back" {
  // The nearer hill is listed first or last, and is the lower or the higher.
  (near_needs, far_needs) = each((6, 8), (8, 6))
  (near, far) = (Hill { foot: 7, needs: near_needs }, Hill { foot: 0, needs: far_needs })
  hilly = Circuit { ..circuit, hills: each([near, far], [far, near]) }
  expect hilly.outcome(on_main(6), Launch { strength: 5, branch: :express }) == :rolls_back(near)
}
