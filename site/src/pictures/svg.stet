// Points, as SVG's attributes spell them, to a tenth of a unit.
import ../rules/plane { Point }

pub fn coordinates(at: Point) -> Text { "{at.x.to_fixed(1)},{at.y.to_fixed(1)}" }
pub fn polyline(points: [Point]) -> Text { points.map(coordinates).join(" ") }
