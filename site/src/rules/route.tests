fn turns(route: Route) -> List<Int> {
  List.filled_by(joint_count, joint => Int(route.turn_at(joint)))
}

test "a cord turns the joints from where it leaves the middle down to its anchor" {
  route = Route.along(:right, 2, 4)
  expect turns(route) == [0, 0, -1, -1, -1] + List.filled(15, 0)
  expect turns(route.mirrored()) == [0, 0, 1, 1, 1] + List.filled(15, 0)
}

test "threading below the anchor lengthens the cord through the guides that it had" {
  var route = Route.along(:left, 0, 1)
  route.thread(3, :right)
  expect turns(route) == [1, 1, 1, -1] + List.filled(16, 0)
}
