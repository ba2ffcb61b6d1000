import ./collisions
import ./panel
import ./reader { Line }
import ./samples { SmallPanel }

// Every column is 40 wide, and every label 30.
fn spread_out(text: Str) -> Geometry {
  made = plan.make(panel.parse(text))
  spread(made, List.filled(made.column_count, 40), List.filled(made.tracks.size, 30))
}

test "a plain strand is a straight line, with room for its labels" {
  found = spread_out("x: A B")
  expect found.columns == [Column { left: 38, right: 78 }, Column { left: 114, right: 154 }]
  expect found.outlines[0].path() == "M30 7 H162"
  expect found.width == 192
}

test "a repeat loops back over its segment" {
  // The box spans x = 58 to 98, with lanes at y = 7 and -7, and the detour clears it at y = -49.
  expect spread_out("x: A A").outlines[0].path()
    == "M30 7 H100 A10 10 0 0 0 110 -3 V-39 A10 10 0 0 0 100 -49 "
      + "H56 A10 10 0 0 0 46 -39 V-17 A10 10 0 0 0 56 -7 H126"
}

test "strands that share an inversion turn around one inside the other" {
  found = spread_out("x: A B- C\ny: A B- C D\np: A B C\nq: A B C\nr: A B C")
  (outer, inner) = (found.outlines[0].turns()[0], found.outlines[1].turns()[0])
  expect found.columns[1].right < inner.x < outer.x < found.columns[2].left
  expect outer.from < inner.from < inner.to < outer.to
}

test "of two strands that bend side by side, the one on the outside starts later" {
  bends = Bends { rise: 60, widest: 8, highest: 30, lowest: 46 }
  expect bends.place(100, 16, 76) == (Point { x: 100, y: 16 }, Point { x: 184, y: 76 })
  expect bends.place(100, 0, 60) == (Point { x: 105, y: 0 }, Point { x: 189, y: 60 })
  expect bends.place(100, 76, 16).0.x == 105 and bends.place(100, 60, 0).0.x == 100
  expect bends.width() == 89
}

test "a tall gap gets longer bends, so that two at its edge still cross" {
  // Gentle bends would be 84 long, with 142 of stagger.
  bends = Bends { rise: 60, widest: 8, highest: 30, lowest: 430 }
  expect bends.place(0, 400, 460) == (Point { x: 0, y: 400 }, Point { x: 155, y: 460 })
  expect bends.place(0, 460, 400) == (Point { x: 77, y: 460 }, Point { x: 232, y: 400 })
  expect bends.width() == 232
}

// The tightest fit is a sixth of a pixel, with 14 and 18 varieties and a rise of 97.
test "two neighbors stay apart on a slope, whatever their thickness and its height" {
  counts = [1, 2, 13, 14, 15, 18, 22, 100, 900]
  file = samples.with_copies([(each(counts), ["A", "B"]), (each(counts), ["A", "B", "C"])])
  level = plan.make(panel.parse(file))
  for rise in List.filled_by(200, at => at + 1) + [300, 700, 2000] {
    for sign in [1, -1] {
      var made = copy level
      for edit levels in made.heights.levels { levels[0] = levels[1] + sign * rise }
      drawn = List.filled_by(2, index => Line {
        pieces: reader.pieces(spread(made, [40, 40, 40], [30, 30]).outlines[index].path()),
        width: made.tracks[index].width,
        names: [],
        color: "",
        tips: [],
        arrows: [],
      })

      expect collisions.pinches(drawn) == []
    }
  }
}

// The plan's origin is arbitrary, so what holds of a slope at one height has to hold at any.
test "moving a plan up or down moves nothing sideways" (small: SmallPanel, shift: u8) {
  groups = small.lists().map(words => ([1, 14, 15, 18][words.size % 4], words))
  level = plan.make(panel.parse(samples.with_copies(groups)))
  var moved = copy level
  for edit levels in moved.heights.levels {
    for edit y in levels { y += Int(shift) - 128 }
  }

  expect xs_of(moved) == xs_of(level)
}

fn xs_of(made: Plan) -> List<Int> {
  found = spread(made, List.filled(made.column_count, 40), List.filled(made.tracks.size, 30))
  found.outlines.flat_map(outline => reader.pieces(outline.path()).map(piece => piece.to_x))
}

test "only a reversed pass gets three arrows" {
  marks = spread_out("x: A B- C\ny: A B C").outlines[0].marks
  expect marks.map(mark => mark.heading) == [:right, :right, :left, :left, :left, :right, :right]
}
