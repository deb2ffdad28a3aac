// The states' shapes, for a sketch map.
import ../rules/states { State }

// Each line has a state's code, the point for its label, and then its corners, all in degrees west
// and north. They're rough, and Alaska and Hawaii have been resized and moved below Arizona.
const outlines: [u8] = embed "outlines.txt"

const shapes: List<Shape> = outlines.utf8_lossy().lines().map(line => read_shape(line))

// On the map, a unit is about a mile.
pub data Point { x: Int, y: Int }
pub data Shape { state: State, center: Point, corners: List<Point> }
pub data Frame { left: Int, top: Int, width: Int, height: Int }

pub fn shape_of(state: State) -> read Shape { shapes[Int(state)] }

// A line that runs east from a point inside crosses the outline an odd number of times.
pub fn Shape.has(self, point: Point) -> Bool {
  var is_inside = false, from = @corners[@corners.size - 1]
  for to in @corners {
    if (from.y > point.y) != (to.y > point.y)
        and point.x < from.x + (to.x - from.x) * (point.y - from.y) / (to.y - from.y) {
      is_inside = not is_inside
    }

    from = to
  }

  is_inside
}

fn read_shape(line: Str) -> Shape {
  words = line.split(' ').list()
  state = states.read(words[0]) else panic("an outline begins with a state's code")
  Shape { state, center: read_point(words[1]), corners: words[2..].map(word => read_point(word)) }
}

fn read_point(word: Str) -> Point {
  [some(west), some(north)] = word.split(',').list().map(it => it.to_float()) else {
    panic("a point has two numbers")
  }

  project(west, north)
}

// This is a simple conic projection, centered on Kansas.
fn project(west: F64, north: F64) -> Point {
  radius = 4890.0 + (39.0 - north) * 69.0
  angle = (96.0 - west) * 0.011
  Point {
    x: (radius * angle.sin()).to_int() else panic("a state is on the map"),
    y: (radius * angle.cos()).to_int() else panic("a state is on the map"),
  }
}

// A frame of four by three that shows these states with a margin, or the whole country for none.
pub fn frame_around(chosen: [State]) -> Frame {
  if chosen.is_empty() { return frame_around(State.all) }

  var low = shape_of(chosen[0]).center, high = low
  for state in chosen {
    for corner in shape_of(state).corners {
      low = Point { x: min(low.x, corner.x), y: min(low.y, corner.y) }
      high = Point { x: max(high.x, corner.x), y: max(high.y, corner.y) }
    }
  }

  width = max(high.x - low.x, (high.y - low.y) * 4 / 3) + 160
  height = width * 3 / 4
  Frame { left: (low.x + high.x - width) / 2, top: (low.y + high.y - height) / 2, width, height }
}

// The frame, grown as far as it takes to hold a disc.
pub fn Frame.holding(self, center: Point, radius: Int) -> Frame {
  (left, top) = (min(@left, center.x - radius), min(@top, center.y - radius))
  (right, bottom) = (max(@left + @width, center.x + radius), max(@top + @height, center.y + radius))
  Frame { left, top, width: right - left, height: bottom - top }
}
