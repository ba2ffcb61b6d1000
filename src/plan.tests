import ./samples { SmallPanel }

test strand_width {
  1   => 8
  2   => 12
  3   => 16
  100 => 116
}

fn planned(text: Str) -> Plan { make(panel.parse(text)) }

test "strands run straight where nothing is in the way" {
  levels = planned("x: A B C D\ny: A B C D\nz: A B C").heights.levels
  expect levels.all(track => track.all(level => level == track[0]))
}

test "a thin strand gives way to a thick one" {
  made = planned("x: A B C D E\ny: A B C D E\nskip: A B X E E\nturn: A C- B- D E")
  expect made.strands[0].varieties.size == 2
  expect made.heights.levels[0][3] == made.heights.levels[0][0]
}

test "a short detour nests inside a long one" {
  plain = "x: A B C D E F G\ny: A B C D E F G\nz: A B C D E F G"
  made = planned("{plain}\nlong: A C G\nshort: A C D F G")
  expect made.strands.map(strand => copy strand.varieties[0].name) == ["long", "short", "x"]

  // Both pass over E, the long one in its run 3 and the short one in its run 4.
  expect made.heights.levels[0][3] < made.heights.levels[1][4] < made.heights.boxes[4].top
}

test "strands that share a deletion go round it on the same side" {
  made = planned("""
    p: A B C D E F
    x: A C D E F
    y: A C D E
    q: A B C D E
    r: A B C D E- F
    """)
  skipping = List
    .filled_by(made.strands.size, at => at)
    .filter(at => not made.strands[at].passes.any(pass => pass.segment == 1))
  (first, second) = (made.heights.levels[skipping[0]][1], made.heights.levels[skipping[1]][1])
  expect second - first == 8 + lanes.lane_gap
}

test "each run has a lane of its own, inside its segment's box and clear of the others" (
  small: SmallPanel,
) {
  made = planned(small.file())
  for column in 0..made.column_count {
    var used = List<lanes.Extent>()
    for index, track in made.tracks {
      for at, run in track.runs {
        if not run.columns().start <= column < run.columns().end { continue }
        level = made.heights.levels[index][at]
        lane = lanes.Extent { top: level - track.width / 2, bottom: level + track.width / 2 }
        expect used.all(other => are_apart(lane, other))
        used.push(lane)

        for segment, box in made.heights.boxes {
          if run.through == segment {
            expect box.top + lanes.box_header < lane.top and lane.bottom < box.bottom
          } else if made.columns[segment] == column {
            expect are_apart(lane, box)
          }
        }
      }
    }
  }
}

test "stacked boxes don't touch" (small: SmallPanel) {
  made = planned(small.file())
  for a, box in made.heights.boxes {
    for b, other in made.heights.boxes[..a] {
      expect made.columns[a] != made.columns[b] or are_apart(box, other)
    }
  }
}

fn are_apart(a: lanes.Extent, b: lanes.Extent) -> Bool {
  a.bottom + lanes.lane_gap <= b.top or b.bottom + lanes.lane_gap <= a.top
}
