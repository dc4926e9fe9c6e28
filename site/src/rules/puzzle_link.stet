// A puzzle written as text, for a link.
//
// It's the number of bells, the carriage and then each bell, as in "1-370x070-420x250". With that
// number first, and three digits to each of the others, no link is the start of another.
import ./puzzle { Layout, Puzzle, Spot, spot }

fn write_spot(at: Spot) -> Text {
  claim if 0 <= at.x <= 999 and 0 <= at.y <= 999 { result.size == 8 }

  "-{at.x.zero_pad(3)}x{at.y.zero_pad(3)}"
}

pub fn write(shared: Puzzle) -> Text {
  claim result.size == 9 + 8 * shared.layout.bells.size
  claim Int(result[0]) == 48 + shared.layout.bells.size

  var text = "{shared.layout.bells.size}{write_spot(shared.layout.carriage)}"
  for bell in shared.layout.bells { text.add(write_spot(bell)) }
  text
}

fn read_spot(text: Str) -> Spot? {
  (x, y) = text.cut('x')
  spot(try x.to_int(), try (try y).to_int())
}

pub fn read(text: Str) -> Puzzle? {
  claim if result is some(shared) { write(shared) == text }

  parts = text.split('-').list()
  var layout = Layout { carriage: try read_spot(try parts.get(1)), bells: [] }
  for part in parts[2..] { layout.bells.push(try read_spot(part)) }
  shared = Puzzle(layout) catch _ { return none }

  // This checks the number of bells and every number's spelling.
  if write(shared) == text { shared } else { none }
}

// A link that has lost its end is never taken for a smaller puzzle.
pub proof fn no_link_starts_another(whole: Puzzle, part: Puzzle) {
  require write(part).bytes.is_prefix_of(write(whole).bytes)

  claim write(part).size == write(whole).size
}
