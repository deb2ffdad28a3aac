import ../rules/borders

expect shapes.map(shape => shape.state) == State.all

// The outlines were written from coordinates, and not from the table, so each checks the other.
test "two states share an edge on the map exactly if the table says that they touch" {
  for a in shapes {
    sharing = shapes.filter(b => a != b and a.corners.count(corner => b.corners.has(corner)) >= 2)
    expect sharing.map(b => b.state) == borders.neighbors(a.state)
  }
}

test "a frame cuts off no part of its states" (chosen: List<State>) {
  frame = frame_around(chosen)
  for state in chosen {
    for corner in shape_of(state).corners {
      expect frame.left < corner.x < frame.left + frame.width
      expect frame.top < corner.y < frame.top + frame.height
    }
  }
}

test "each state's center is in that state, and in no other" {
  for shape in shapes {
    expect shapes.filter(other => other.has(shape.center)).map(it => it.state) == [shape.state]
  }
}
