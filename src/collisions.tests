// Finds the places in a map where paint meets that shouldn't.
import ./reader { Area, Line, Pane, Piece }

// The pairs of straight pieces that lie the same way, and whose paint overlaps.
pub fn overlaps(drawn: [Line]) -> List<(Area, Area)> {
  var found = List<(Area, Area)>()
  for command in [u8('H'), 'V'] {
    areas = drawn.flat_map(line => {
      line.pieces.filter(piece => piece.command == command).map(piece => piece.area(line.width))
    })

    var in_reach = List<Area>()
    for area in areas.sorted_by(area => area.left) {
      in_reach.retain(other => area.left < other.right)
      for other in in_reach {
        if other.meets(area) { found.push((other, area)) }
      }

      in_reach.push(area)
    }
  }

  found
}

// The dots, arrowheads and labels that meet a box, another of their kind or a strand. A dot or an
// arrowhead may meet the piece that it's on.
pub fn covered_tips(drawn: [Line], boxes: [Pane]) -> List<Area> {
  var others = boxes.map(box => box.area)
  for line in drawn {
    others.extend(line.tips)
    others.extend(line.pieces.map(piece => piece.area(line.width)))
  }

  // Each meets itself.
  drawn.flat_map(line => {
    ends = [line.pieces[0].area(line.width), line.pieces[line.pieces.size - 1].area(line.width)]
    line.tips.filter(tip => others.count(other => other.meets(tip) and not ends.has(other)) > 1)
  })
}

data Spot { x: F64, y: F64 }

// An S-curve, with spots along its center line from left to right.
data Bend { area: Area, width: Int, spots: List<Spot> }

const spot_count = 25

fn bend_of(piece: Piece, width: Int) -> Bend {
  controls = [piece.from_x, piece.from_y] + piece.numbers
  spots = List.filled_by(spot_count, at => {
    t = F64(at) / F64(spot_count - 1)
    weights = [(1.0 - t).powi(3), 3.0 * t * (1.0 - t).powi(2), 3.0 * t * t * (1.0 - t), t.powi(3)]
    blend = [0, 1].map(axis => [0, 1, 2, 3].sum(n => weights[n] * F64(controls[2 * n + axis])))
    Spot { x: blend[0], y: blend[1] }
  })

  Bend { area: piece.area(width), width, spots: spots.sorted_by(spot => spot.x) }
}

fn Bend.crosses(self, other: Bend) -> Bool {
  last = spot_count - 1
  (@spots[0].y < other.spots[0].y) != (@spots[last].y < other.spots[last].y)
}

fn Bend.touches(self, other: Bend) -> Bool {
  reach = F64(@width + other.width) / 2.0
  for at in 1..spot_count {
    if other.spots.any(spot => spot.distance(@spots[at - 1], @spots[at]) < reach) { return true }
  }

  false
}

// How far the spot is from the straight piece between two others.
fn Spot.distance(self, from: Spot, to: Spot) -> F64 {
  (dx, dy) = (to.x - from.x, to.y - from.y)
  along = (((@x - from.x) * dx + (@y - from.y) * dy) / (dx * dx + dy * dy)).clamp(0.0, 1.0)
  (from.x + along * dx - @x).hypot(from.y + along * dy - @y)
}

// The pairs of bends whose paint overlaps, although neither crosses the other.
pub fn pinches(drawn: [Line]) -> List<(Area, Area)> {
  bends = drawn.flat_map(line => {
    line.pieces.filter(piece => piece.command == 'C').map(piece => bend_of(piece, line.width))
  })

  var found = List<(Area, Area)>()
  for at, bend in bends {
    for other in bends[..at] {
      if bend.area.meets(other.area) and not bend.crosses(other) and bend.touches(other) {
        found.push((other.area, bend.area))
      }
    }
  }

  found
}
