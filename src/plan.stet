// Makes every decision about the map, short of its widths: what's in which column, and at what
// height.
import ./columns
import ./kinship
import ./lanes { Heights, Track }
import ./order
import ./panel { Panel, Segment }
import ./routes
import ./strands { Strand }

// `strands` and `tracks` match, and go from top to bottom. The other lists are by segment.
pub data Plan {
  strands: List<Strand>,
  tracks: List<Track>,
  is_flipped: List<Bool>,
  columns: List<Int>,
  column_count: Size,
  heights: Heights,
}

pub fn make(described: Panel) -> Plan {
  // Every variety is on a strand, and on no other, since strands with the same list are one.
  claim every variety in described.varieties {
    any strand in result.strands { strand.varieties.has(variety) }
  }

  claim result.strands.all_distinct(strand => strand.passes)

  // A strand has exactly the varieties with its list.
  claim every strand in result.strands {
    not strand.varieties.is_empty()
      and strand.varieties == described.varieties.filter(variety => variety.passes == strand.passes)
  }

  // Each strand has a track. Its route is unbroken, and gives back the list of each of its
  // varieties.
  claim result.tracks.size == result.strands.size
  claim every index, strand in result.strands {
    every variety in strand.varieties {
      routes.reads_as(result.tracks[index].runs, variety.passes, result.columns, result.is_flipped)
    }
  }

  // A track is thick exactly when it's shared.
  claim every index, strand in result.strands {
    result.tracks[index].width >= 8
      and (result.tracks[index].width > 8) == (strand.varieties.size > 1)
  }

  // A segment is flipped exactly when most passes through it run backward.
  claim result.is_flipped.size == described.segment_names.size
  claim every segment, is_flipped in result.is_flipped {
    is_flipped == strands.is_mostly_backward(described.varieties, segment)
  }

  // A list that more than half of the varieties have runs straight through, unless it has a repeat
  // or one of its segments is shown the other way.
  claim every index, strand in result.strands {
    if 2 * strand.varieties.size > described.varieties.size
        and strands.is_plain(strand.passes, result.is_flipped) {
      routes.never_goes_left(result.tracks[index].runs)
    }
  }

  // So do all of the lists, if any order would let them.
  claim every other: List<Segment> {
    if order.suits_all(other, result.strands, result.is_flipped) {
      every track in result.tracks { routes.never_goes_left(track.runs) }
    }
  }

  // No variety has two segments in one column.
  claim every variety in described.varieties {
    every a in variety.passes {
      every b in variety.passes {
        a.segment == b.segment or result.columns[a.segment] != result.columns[b.segment]
      }
    }
  }

  // No run is in another's way, or touches a segment that it skips.
  claim lanes.lanes_are_apart(result.tracks, result.heights.levels)
  claim lanes.lanes_only_meet_their_boxes(result.tracks, result.columns, result.heights)
  claim lanes.boxes_are_apart(result.columns, result.heights.boxes)

  gathered = strands.gather(described.varieties)
  is_flipped = strands.flips(described.segment_names.size, described.varieties)
  ordered = order.find(gathered, is_flipped)
  assigned = columns.assign(ordered, gathered)
  prove every strand in gathered {
    if order.is_followed(ordered, strand.passes) and strands.is_plain(strand.passes, is_flipped) {
      routes.are_left_to_right(strand.passes, assigned)
    }
  }

  column_count = (assigned.max() else panic("a panel has a segment")) + 1

  arrangement = kinship.arrange(gathered)
  top_to_bottom = arrangement.upper + arrangement.lower
  arranged = top_to_bottom.map(index => copy gathered[index])
  prove is_permutation(arranged, gathered)
  var tracks = List<Track>()
  for at, strand in arranged {
    invariant every index, track in tracks {
      routes.reads_as(track.runs, arranged[index].passes, assigned, is_flipped)
        and track.width >= 8
        and (track.width > 8) == (arranged[index].varieties.size > 1)
        and if strands.is_plain(arranged[index].passes, is_flipped)
            and order.is_followed(ordered, arranged[index].passes) {
              routes.never_goes_left(track.runs)
            }
    }

    tracks.push(Track {
      runs: routes.thread(strand.passes, assigned, is_flipped),
      width: strand_width(strand.varieties.size),
      side: if at < arrangement.upper.size { :above } else { :below },
    })
  }

  heights = lanes.stack(tracks, assigned, column_count)
  Plan { strands: arranged, tracks, is_flipped, columns: assigned, column_count, heights }
}

// It grows with the square root, so that a hundred matching varieties don't dwarf the rest. It's
// even, so that a strand's edges fall on whole pixels.
pub fn strand_width(variety_count: Size) -> Int {
  claim if variety_count == 1 { result == 8 }
  claim if variety_count > 1 { result > 8 }

  2 * (36 * variety_count).isqrt() - 4
}
