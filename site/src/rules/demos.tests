import ./room

test "each demonstration finishes its own job, and no other" {
  job = each(Job.all)
  var demo = JobDemo(job)
  while not demo.is_over() { demo.step() }
  expect Job.all.filter(it => demo.game.is_done(it)) == [job]
}

// Another browser's sine may differ in its last digit, and contacts magnify that.
test "each demonstration still works if its moves are a little off" {
  job = each(Job.all)
  error = each(point(1.5, 0), point(-1.5, 0), point(0, 1.5), point(0, -1.5))
  var demo = JobDemo(job)
  for edit step in demo.moves { step.controls.carriage += error }
  while not demo.is_over() { demo.step() }
  expect demo.game.is_done(job)
}

test "each demonstration's moves are ones that a person could make" {
  for step in moves_for(each(Job.all)) {
    expect room.within_reach(step.controls.carriage) == step.controls.carriage
    expect step.controls.pulls.all(pull => pull % 10 == 0)  // A slider goes in hundredths.
  }
}
