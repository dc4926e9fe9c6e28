expect write(rig.standard) == "rrrrrrrrrrrrrrrrrrrr-mmmmmmmmmmllllllllll-llllllllll"
expect read(write(rig.standard)) == rig.standard

test "a rig that's written and read back bends the same way" (setup: Rig) {
  back = read(write(setup)) else panic("it should be readable")
  expect back.springs == setup.springs
  for cord, path in setup.routes {
    expect back.routes[cord].anchor == path.anchor
    for joint in 0..joint_count {
      expect back.routes[cord].turn_at(joint) == path.turn_at(joint)
    }
  }
}

test "damaged text is refused" {
  expect read(
    each("", "l-l", "l--l", "l-x-l", "l-é-l", "l-l-l-oo", "l-l-l-l-l", "l-l-" + "l".repeat(21))
  ) is none
}
