const straight: Bends = [0; joint_count]
const top_four = Route.along(:left, 0, 3)

test "a pull that no joint has taken up is all stretch" {
  expect drawn_in(top_four, 100) == 26_400
  expect tension(top_four, 100, straight) == 316_800
}

test "only bends toward the cord and above its anchor take it up" {
  var bends = straight
  bends[0] = 20_000
  bends[1] = -1000
  bends[4] = 50_000
  expect taken_up(top_four, bends) == 19_000
  expect tension(top_four, 100, bends) == 88_800
}

test "a cord can't push" { expect tension(top_four, 100, [30_000; joint_count]) == 0 }

test "a handle slips before its cord gets too tight" {
  expect tension(top_four, 100, [-30_000; joint_count]) == 450_000
  expect tension(top_four, 1000, straight) == 1_500_000
}

test "a handle that holds just all that it can isn't slipping yet" {
  var bends = straight
  bends[0] = -11_100
  expect tension(top_four, 100, bends) == 450_000 and not is_slipping(top_four, 100, bends)
  bends[0] = -11_101
  expect tension(top_four, 100, bends) == 450_000 and is_slipping(top_four, 100, bends)
}

test "a handle that's let go isn't slipping, however far the arm is bent away from it" {
  expect not is_slipping(top_four, 0, [-30_000; joint_count])
  expect is_slipping(top_four, 1, [-30_000; joint_count])
}
