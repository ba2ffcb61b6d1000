// Finds the places in a map where paint meets that shouldn't.
import math { pi }
import ./reader { Area, Line, Pane, Piece }

// The pairs of straight pieces that lie the same way, and whose paint overlaps.
pub fn overlaps(drawn: [Line]) -> List<(Area, Area)> {
  var found = List<(Area, Area)>()
  for command in [u8('H'), 'V'] {
    areas = drawn.flat_map(line => {
      line.pieces.filter(piece => piece.command == command).map(piece => piece.area(line.width))
    })

    var in_reach = List<Area>()
    for area in areas.sorted_by(area => area.left) {
      in_reach.retain(other => area.left < other.right)
      for other in in_reach {
        if other.meets(area) { found.push((other, area)) }
      }

      in_reach.push(area)
    }
  }

  found
}

// The dots, arrowheads and labels that meet a box, another of their kind or a strand. A dot or an
// arrowhead may meet the piece that it's on.
pub fn covered_tips(drawn: [Line], boxes: [Pane]) -> List<Area> {
  var others = boxes.map(box => box.area)
  for line in drawn {
    others.extend(line.tips)
    others.extend(line.pieces.map(piece => piece.area(line.width)))
  }

  // Each meets itself.
  drawn.flat_map(line => {
    ends = [line.pieces[0].area(line.width), line.pieces[line.pieces.size - 1].area(line.width)]
    line.tips.filter(tip => others.count(other => other.meets(tip) and not ends.has(other)) > 1)
  })
}

data Spot { x: F64, y: F64 }

type Shape = bend | turn_at_left | turn_at_right

// An S-curve or a turnaround, with spots along its center line. An S-curve's go from left to right,
// and a turnaround's from top to bottom.
data Curve { shape: Shape, area: Area, width: Int, spots: List<Spot> }

const spot_count = 25
const corner_spot_count = 13

fn curves(line: Line) -> List<Curve> {
  var found = List<Curve>()
  for at, piece in line.pieces {
    if piece.command == 'C' { found.push(bend_of(piece, line.width)) }
    if piece.command == 'V' {
      found.push(turn_of(line.pieces[at - 1], line.pieces[at + 1], line.width))
    }
  }

  found
}

fn bend_of(piece: Piece, width: Int) -> Curve {
  controls = [piece.from_x, piece.from_y] + piece.numbers
  spots = List.filled_by(spot_count, at => {
    t = F64(at) / F64(spot_count - 1)
    weights = [(1.0 - t).powi(3), 3.0 * t * (1.0 - t).powi(2), 3.0 * t * t * (1.0 - t), t.powi(3)]
    blend = [0, 1].map(axis => [0, 1, 2, 3].sum(n => weights[n] * F64(controls[2 * n + axis])))
    Spot { x: blend[0], y: blend[1] }
  })

  Curve { shape: :bend, area: piece.area(width), width, spots: spots.sorted_by(spot => spot.x) }
}

// The turnaround that has these two corners.
fn turn_of(first: Piece, second: Piece, width: Int) -> Curve {
  xs = [first.from_x, first.to_x - width / 2, first.to_x + width / 2, second.to_x]
  area = Area {
    left: xs.sorted()[0],
    right: xs.sorted()[3],
    top: min(first.from_y, second.to_y) - width / 2,
    bottom: max(first.from_y, second.to_y) + width / 2,
  }

  shape: Shape = if first.to_x < first.from_x { :turn_at_left } else { :turn_at_right }
  spots = (corner_spots(first) + corner_spots(second)).sorted_by(spot => spot.y)
  Curve { shape, area, width, spots }
}

fn corner_spots(corner: Piece) -> List<Spot> {
  (x, y) = corner.center()
  List.filled_by(corner_spot_count, at => {
    angle = pi / 2.0 * F64(at) / F64(corner_spot_count - 1)
    Spot {
      x: F64(x) + F64(corner.from_x - x) * angle.cos() + F64(corner.to_x - x) * angle.sin(),
      y: F64(y) + F64(corner.from_y - y) * angle.cos() + F64(corner.to_y - y) * angle.sin(),
    }
  })
}

fn Curve.ends(self) -> (F64, F64) { (@spots[0].y, @spots[@spots.size - 1].y) }

// Two S-curves cross if they swap places. Two turnarounds do if just one end of one is inside the
// other.
fn Curve.crosses(self, other: Curve) -> Bool {
  if @shape != other.shape { return false }
  ((start, end), (other_start, other_end)) = (@ends(), other.ends())
  if @shape is :bend { return (start < other_start) != (end < other_end) }
  (start < other_start < end) != (start < other_end < end)
}

fn Curve.touches(self, other: Curve) -> Bool {
  reach = F64(@width + other.width) / 2.0
  for at in 1..@spots.size {
    if other.spots.any(spot => spot.distance(@spots[at - 1], @spots[at]) < reach) { return true }
  }

  false
}

// How far the spot is from the straight piece between two others.
fn Spot.distance(self, from: Spot, to: Spot) -> F64 {
  (dx, dy) = (to.x - from.x, to.y - from.y)
  if dx == 0.0 and dy == 0.0 { return (from.x - @x).hypot(from.y - @y) }
  along = (((@x - from.x) * dx + (@y - from.y) * dy) / (dx * dx + dy * dy)).clamp(0.0, 1.0)
  (from.x + along * dx - @x).hypot(from.y + along * dy - @y)
}

// The pairs of curves whose paint overlaps, although neither crosses the other.
pub fn pinches(drawn: [Line]) -> List<(Area, Area)> {
  var found = List<(Area, Area)>(), in_reach = List<Curve>()
  for curve in drawn.flat_map(line => curves(line)).sorted_by(curve => curve.area.left) {
    in_reach.retain(other => curve.area.left < other.area.right)
    for other in in_reach {
      if curve.area.meets(other.area) and not curve.crosses(other) and curve.touches(other) {
        found.push((other.area, curve.area))
      }
    }

    in_reach.push(curve)
  }

  found
}
