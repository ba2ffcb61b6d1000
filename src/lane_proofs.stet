// What's true of a pile while it's being built. Only proofs use this.
part of lanes

// Whether each lane is that of a run with the block's columns.
spec fn Block.spans(self, tracks: [Track]) -> Bool {
  every lane in @lanes {
    0 <= lane.track < tracks.size
      and 0 <= lane.run < tracks[lane.track].runs.size
      and tracks[lane.track].runs[lane.run].columns() == @span
  }
}

// The same, and each goes through this segment, or through none.
spec fn Block.holds(self, tracks: [Track], segment: Segment?) -> Bool {
  @spans(tracks) and every lane in @lanes { tracks[lane.track].runs[lane.run].through == segment }
}

spec fn are_by_segment(blocks: [Block], tracks: [Track], columns: [Int]) -> Bool {
  blocks.size == columns.size and every segment, block in blocks {
    block.span.start == columns[segment]
      and block.span.end == columns[segment] + 1
      and block.holds(tracks, Segment.of(segment))
  }
}

spec fn Pile.is_sound(self) -> Bool {
  has_each_run(@tracks, @levels)
    and are_within(@tracks, @levels, @taken)
    and are_apart(@tracks, @levels)
}

// From a lane's center line to halfway across the space beside it.
spec fn reach(track: Track) -> Int { track.width / 2 + clearance / 2 }

// Whether each lane so far is inside what's taken, in all of its columns.
spec fn are_within(tracks: [Track], levels: [List<Int?>], taken: [Extent?]) -> Bool {
  has_each_run(tracks, levels) and every t, track in tracks {
    every r, run in track.runs {
      every column in run.columns().start..run.columns().end {
        if levels[t][r] is some(level) {
          0 <= column < taken.size
            and taken[column] is some(used)
            and used.top <= level - reach(track)
            and level + reach(track) <= used.bottom
        }
      }
    }
  }
}

// Whether no lane so far is between these heights, in any of the span's columns.
spec fn is_free(tracks: [Track], levels: [List<Int?>], span: Span, top: Int, bottom: Int) -> Bool {
  has_each_run(tracks, levels) and every t, track in tracks {
    every r, run in track.runs {
      if levels[t][r] is some(level) and share_a_column(run.columns(), span) {
        level + reach(track) <= top or bottom <= level - reach(track)
      }
    }
  }
}

spec fn are_apart(tracks: [Track], levels: [List<Int?>]) -> Bool {
  has_each_run(tracks, levels) and every t, track in tracks {
    every r, run in track.runs {
      every u, other_track in tracks {
        every s, other in other_track.runs {
          if levels[t][r] is some(a)
              and levels[u][s] is some(b)
              and (t != u or r != s)
              and share_a_column(run.columns(), other.columns()) {
            a + reach(track) <= b - reach(other_track) or b + reach(other_track) <= a - reach(track)
          }
        }
      }
    }
  }
}
