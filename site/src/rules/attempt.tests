import ./puzzle { Layout, Spot, spot }
import ./notation

fn attempt_at(bells: List<Spot>) -> Attempt {
  Attempt(:own, Puzzle(Layout { carriage: spot(370, 70), bells }))
}

fn hold(edit trying: Attempt, setup: Rig, pulls: Pulls, steps: Int) {
  for _ in 0..steps { trying.step(setup, pulls) }
}

test "a bell that's rung for a second and a half solves it, and he says so once" {
  var trying = attempt_at([spot(420, 250)])
  hold(edit trying, rig.standard, [300, 0, 0], 240)
  expect trying.ringing_count() == 1 and trying.talk.current(:expecting) == :expecting
  steps_left = 360 - (trying.share * 360.0).round().to_int_clamped()
  hold(edit trying, rig.standard, [300, 0, 0], steps_left - 1)
  expect not trying.is_solved()
  hold(edit trying, rig.standard, [300, 0, 0], 2)
  expect trying.is_solved() and trying.talk.current(:expecting) == :rung_for

  hold(edit trying, rig.standard, [0, 0, 300], 2400)
  expect trying.is_solved() and trying.ringing_count() == 0
  expect trying.talk.current(:expecting) is none
}

test "progress drains when the bell is left" {
  var trying = attempt_at([spot(420, 250)])
  hold(edit trying, rig.standard, [300, 0, 0], 300)
  expect 0.4 < trying.share < 0.8
  hold(edit trying, rig.standard, [0, 0, 300], 300)
  expect trying.share == 0.0
}

test "bells that are rung in turn earn nothing" {
  var trying = attempt_at([spot(420, 250), spot(320, 250)]), rung = Set<Int>()
  for pulls in [[300, 0, 0], [0, 0, 300], [300, 0, 0]] {
    for _ in 0..480 {
      trying.step(rig.standard, [pulls[0], pulls[1], pulls[2]])
      expect trying.share == 0.0
    }

    for bell in 0..2 {
      if senses.is_ringing(trying.scene, bell) { rung.add(bell) }
    }
  }

  expect rung.size == 2
}

test "Slalom's three bells are solved by red from 40 to 60 on a threading made for them" {
  var trying = attempt_at([spot(309, 140), spot(289, 235), spot(413, 304)])
  setup = notation.read("lllllrrrrrrrrllllllr-m-m") else panic("it's misspelled")
  hold(edit trying, setup, [each(400, 500, 600), 0, 0], 960)
  expect trying.is_solved()
}
