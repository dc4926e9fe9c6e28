// A rig written as text, for links and the ready-made patterns.
//
// It's the three routes and then the springs, with dashes between them. A route has a letter for
// each guide down to its anchor. The springs may be left out if they're all plain.
import ./rig { Rig, Spring }
import ./route { Guide, JointIndex, Route, joint_count }

pub fn write(setup: Rig) -> Text {
  var parts =
    setup.routes.map(path => path.guides[..path.anchor + 1].map(guide => "{guide.letter}").join(""))
  if setup.springs.any(spring => spring != :plain) {
    parts.push(setup.springs.map(spring => "{spring.letter}").join(""))
  }

  parts.join("-")
}

pub fn read(text: Str) -> Rig? {
  parts = text.split('-').list()
  if not (3 <= parts.size <= 4) { return none }
  var setup = Rig {
    routes: [try read_route(parts[0]), try read_route(parts[1]), try read_route(parts[2])],
  }

  if parts.get(3) is some(springs) {
    if springs.size != joint_count { return none }
    for joint in 0..joint_count {
      setup.springs[joint] = try Spring.all.first_where(it => it.letter == Char(springs[joint]))
    }
  }

  setup
}

// Below the anchor, a route goes on through guides like its last.
fn read_route(letters: Str) -> Route? {
  anchor = try JointIndex.of(letters.size - 1)
  var path = Route.along(:middle, 0, anchor)
  for joint in 0..joint_count {
    path.guides[joint] =
      try Guide.all.first_where(it => it.letter == Char(letters[min(joint, anchor)]))
  }

  path
}
