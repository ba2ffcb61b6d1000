// What's true of a pile while it's being built. Only proofs use this.
part of lanes

// Whether each lane is for a run that belongs in the block.
spec fn Block.is_true_to(self, tracks: [Track]) -> Bool {
  every lane in @lanes {
    0 <= lane.track < tracks.size
      and 0 <= lane.run < tracks[lane.track].runs.size
      and @is_for(tracks[lane.track].runs[lane.run])
  }
}

spec fn Block.is_for(self, run: Run) -> Bool { run.columns() == @span and run.through == @through }

spec fn are_by_segment(blocks: [Block], tracks: [Track], columns: [Int]) -> Bool {
  blocks.size == columns.size and every segment, block in blocks {
    block.span.start == columns[segment]
      and block.span.end == columns[segment] + 1
      and block.through == segment
      and block.is_true_to(tracks)
  }
}

spec fn Pile.is_sound(self) -> Bool {
  has_each_run(@tracks, @levels)
    and are_within(@tracks, @levels, @taken)
    and are_apart(@tracks, @levels)
}

// From a lane's center line to halfway across the space beside it.
spec fn reach(track: Track) -> Int { track.width / 2 + clearance / 2 }

// Whether each lane so far is inside what's taken, in all of its columns.
spec fn are_within(tracks: [Track], levels: [List<Int?>], taken: [Extent?]) -> Bool {
  has_each_run(tracks, levels) and every t, track in tracks {
    every r, run in track.runs {
      every column in run.columns().start..run.columns().end {
        if levels[t][r] is some(level) {
          0 <= column < taken.size
            and covers(taken[column], level - reach(track), level + reach(track))
        }
      }
    }
  }
}

// Whether no lane so far is between these heights, in any of the span's columns.
spec fn is_free(tracks: [Track], levels: [List<Int?>], span: Span, top: Int, bottom: Int) -> Bool {
  has_each_run(tracks, levels) and every t, track in tracks {
    every r, run in track.runs {
      if levels[t][r] is some(level) and share_a_column(run.columns(), span) {
        level + reach(track) <= top or bottom <= level - reach(track)
      }
    }
  }
}

spec fn are_apart(tracks: [Track], levels: [List<Int?>]) -> Bool {
  has_each_run(tracks, levels) and every t, track in tracks {
    every r, run in track.runs {
      every u, other_track in tracks {
        every s, other in other_track.runs {
          if levels[t][r] is some(a)
              and levels[u][s] is some(b)
              and (t != u or r != s)
              and share_a_column(run.columns(), other.columns()) {
            a + reach(track) <= b - reach(other_track) or b + reach(other_track) <= a - reach(track)
          }
        }
      }
    }
  }
}

// Whether the room was free in the span's columns and is now taken, and nothing was given back.
spec fn is_reserved(room: Extent, span: Span, before: [Extent?], after: [Extent?]) -> Bool {
  after.size == before.size
    and 0 <= span.start
    and span.end <= after.size
    and (every column in span.start..span.end { covers(after[column], room.top, room.bottom) })
    and (every column in span.start..span.end {
      if before[column] is some(used) { room.bottom <= used.top or used.bottom <= room.top }
    })
    and every column in 0..after.size {
      if before[column] is some(used) { covers(after[column], used.top, used.bottom) }
    }
}

spec fn covers(taken: Extent?, top: Int, bottom: Int) -> Bool {
  taken is some(used) and used.top <= top and bottom <= used.bottom
}

// Whether the only levels that changed are the block's, and those are between these heights.
spec fn only_adds(
  tracks: [Track],
  block: Block,
  before: [List<Int?>],
  after: [List<Int?>],
  top: Int,
  bottom: Int,
) -> Bool {
  has_each_run(tracks, before) and has_each_run(tracks, after) and every t, track in tracks {
    every r, run in track.runs {
      after[t][r] == before[t][r]
        or (block.is_for(run)
          and after[t][r] is some(level)
          and top <= level - reach(track)
          and level + reach(track) <= bottom)
    }
  }
}

// Whether the boxes so far are inside what's taken, and clear of each other and of the lanes that
// don't go through them. A lane's own box is always placed with it.
spec fn Pile.suits(self, columns: [Int], boxes: [Extent?]) -> Bool {
  boxes.size == columns.size
    and has_each_run(@tracks, @levels)
    and (every segment, placed in boxes {
      if placed is some(box) {
        0 <= columns[segment] < @taken.size
          and covers(@taken[columns[segment]], box.top - box_margin, box.bottom + box_margin)
      }
    })
    and (every a, first in boxes {
      every b, second in boxes {
        if first is some(box) and second is some(other) and a != b and columns[a] == columns[b] {
          box.bottom + clearance <= other.top or other.bottom + clearance <= box.top
        }
      }
    })
    and every t, track in @tracks {
      every r, run in track.runs {
        every segment, placed in boxes {
          if @levels[t][r] is some(level)
              and run.columns().start <= columns[segment] < run.columns().end {
            if placed is some(box) {
              suits_box(track, level, box, run.through == segment)
            } else {
              run.through != segment
            }
          }
        }
      }
    }
}
