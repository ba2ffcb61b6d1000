// Makes every decision about the map, short of its widths: what's in which column, and at what
// height.
import ./columns
import ./kinship
import ./lanes { Heights, Track }
import ./order
import ./panel { Panel }
import ./routes
import ./strands { Strand }

// `strands` and `tracks` match, and go from top to bottom. The other lists are by segment.
pub data Plan {
  strands: List<Strand>,
  tracks: List<Track>,
  is_flipped: List<Bool>,
  columns: List<Int>,
  column_count: Size,
  heights: Heights,
}

pub fn make(described: Panel) -> Plan {
  gathered = strands.gather(described.varieties)
  is_flipped = strands.flips(described.segment_names.size, described.varieties)
  assigned = columns.assign(order.find(gathered, is_flipped), gathered)
  column_count = (assigned.max() else panic("a panel has a segment")) + 1

  arrangement = kinship.arrange(gathered)
  arranged = (arrangement.upper + arrangement.lower).map(index => copy gathered[index])
  var tracks = List<Track>()
  for at, strand in arranged {
    tracks.push(Track {
      runs: routes.thread(strand.passes, assigned, is_flipped),
      width: strand_width(strand.varieties.size),
      side: if at < arrangement.upper.size { :above } else { :below },
    })
  }

  heights = lanes.stack(tracks, assigned, column_count)
  Plan { strands: arranged, tracks, is_flipped, columns: assigned, column_count, heights }
}

// It grows with the square root, so that a hundred matching varieties don't dwarf the rest. It's
// even, so that a strand's edges fall on whole pixels.
pub fn strand_width(variety_count: Size) -> Int { 2 * (36 * variety_count).isqrt() - 4 }
