// Markers have no `==`, since one of their fields is only for proofs. This compares the others.
pub fn is_same_markers(a: Markers, b: Markers) -> Bool {
  a.links == b.links and a.oldest == b.oldest
}

type Position = Int where 1 <= it <= 4
type Step = mark(Position) | move(Position, Position)

fn Markers.path_length(self, marker: Marker) -> Int {
  if @links[marker] is :beside(older) { 1 + @path_length(older) } else { 0 }
}

test "markers follow each move, by a path that's no longer than the round" (steps: List<Step>) {
  var markers = Markers(), expected = List<(Marker, Int)>()
  for step in steps {
    match step {
      :mark(position) => expected.push((markers.mark(("A", position)), position))
      :move(from, to) => {
        markers.move(("A", from), ("A", to))
        for edit each in expected {
          if each.1 == from { each.1 = to }
        }
      }
    }
  }

  for (marker, position) in expected {
    expect markers.position_of(marker) == position and markers.path_length(marker) <= 4
  }
}
