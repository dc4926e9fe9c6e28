import ./ruler

fn played(take showing: PuzzleDemo) -> Attempt {
  while not showing.is_over() { showing.step() }
  showing.attempt
}

test "each demonstration solves its puzzle, with pulls that a slider can make" {
  showing = PuzzleDemo(each(Challenge.all))
  expect showing.pulls.all(pull => pull % 10 == 0)
  ending = played(showing)
  expect ending.is_solved() and ending.ringing_count() == ending.scene.bells.size

  // The ruler finds the arm right against every bell.
  scene = ending.scene
  touching = ruler.gaps_under(0.05, scene.arm, scene.things, bells: scene.bells)
  for bell in 0..scene.bells.size {
    expect touching.any(it => it.body is :link(_) and it.other == :bell(bell))
  }
}

// A person's hand is less exact than a demonstration's, and so is another browser's sine.
test "each solution still works if its pulls are a little off" {
  var showing = PuzzleDemo(each(Challenge.all))
  error = each(-50, -10, 10, 50)
  for edit pull in showing.pulls {
    if pull > 0 { pull += error }
  }

  expect played(showing).is_solved()
}

expect PuzzleDemo(:ding).rig == rig.standard

expect PuzzleDemo(:peal).caption()
  == "Thread it as the board shows, pull red to 50 and gold to 70, and hold it there."

// Whether these pulls solve it within four seconds. Progress takes 360 steps from nothing, so one
// that's too far behind is given up.
fn is_solved_by(challenge: Challenge, setup: Rig, pulls: Pulls) -> Bool {
  var trying = Attempt(:supplied(challenge), challenge.puzzle())
  for steps_left in reverse 0..960 {
    trying.step(setup, pulls)
    if trying.share + F64(steps_left) / 360.0 < 0.99 { break }
  }

  trying.is_solved()
}

fn is_solved_on(challenge: Challenge, pattern: Pattern) -> Bool {
  for n in 0..125 {
    pulls: Pulls = [n % 5 * 250, n / 5 % 5 * 250, n / 25 * 250]
    if is_solved_by(challenge, pattern.rig(), pulls) { return true }
  }

  false
}

test "the search solves the first puzzle on Standard, and the second only on another pattern" {
  set_time_limit(240s)

  expect is_solved_on(:ding, :standard)
  expect not is_solved_on(:ding_dong, :standard) and is_solved_on(:ding_dong, :serpent)
}

test "no pattern solves the last three, with each cord at 0, 25, 50, 75 or 100" {
  set_time_limit(600s)

  expect not is_solved_on(each(Challenge.all[2..]), each(Pattern.all))
}
