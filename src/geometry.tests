import ./panel

// Every column is 40 wide, and every label 30.
fn spread_out(text: Str) -> Geometry {
  made = plan.make(panel.parse(text))
  spread(made, List.filled(made.column_count, 40), List.filled(made.tracks.size, 30))
}

fn turns(outline: Outline) -> List<Turn> {
  outline.steps.filter_map(step => if step is :turn(turn) { turn } else { none })
}

test "a plain strand is a straight line, with room for its labels" {
  found = spread_out("x: A B")
  expect found.columns == [Column { left: 38, right: 78 }, Column { left: 114, right: 154 }]
  expect found.outlines[0].path() == "M30 7 H162"
  expect found.width == 192
}

test "a repeat loops back over its segment" {
  // The box spans x = 52 to 92, with lanes at y = 7 and -7, and the detour clears it at y = -49.
  expect spread_out("x: A A").outlines[0].path()
    == "M30 7 H92 A12 12 0 0 0 104 -5 V-37 A12 12 0 0 0 92 -49 "
      + "H52 A12 12 0 0 0 40 -37 V-19 A12 12 0 0 0 52 -7 H114"
}

test "strands that share an inversion turn around one inside the other" {
  found = spread_out("x: A B- C\ny: A B- C D\np: A B C\nq: A B C\nr: A B C")
  (outer, inner) = (turns(found.outlines[0])[0], turns(found.outlines[1])[0])
  expect found.columns[1].right < inner.x < outer.x < found.columns[2].left
  expect outer.from < inner.from < inner.to < outer.to
}
