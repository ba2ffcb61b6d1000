// Packs the ordered segments into columns. Segments that no variety has both of can share one,
// which is what stacks alternatives above one another.
import ./order { precedes }
import ./panel { Segment }
import ./strands { Strand }

// Returns each segment's column, counting from 0. `order` has every segment.
pub fn assign(order: [Segment], gathered: [Strand]) -> List<Int> {
  // No variety has two segments in one column.
  claim every strand in gathered {
    every a in strand.passes {
      every b in strand.passes {
        a.segment == b.segment or result[a.segment] != result[b.segment]
      }
    }
  }

  // A variety's segments are in the columns as they are in the order.
  claim if order.all_distinct(segment => segment) {
    every strand in gathered {
      every a in strand.passes {
        every b in strand.passes {
          if precedes(order, a.segment, b.segment) { result[a.segment] < result[b.segment] }
        }
      }
    }
  }

  carriers = find_carriers(order.size, gathered)
  earliest = earliest_columns(order, carriers, gathered.size)
  latest = latest_columns(order, carriers, gathered.size, earliest)
  latest.map(column => column else panic("the order has every segment"))
}

// For each segment, the strands that pass through it.
fn find_carriers(segment_count: Size, gathered: [Strand]) -> List<Set<Int>> {
  claim result.size == segment_count
  claim every index, strand in gathered {
    every pass in strand.passes {
      pass.segment < segment_count and result[pass.segment].has(index)
    }
  }

  var carriers = List.filled(segment_count, Set<Int>())
  for index, strand in gathered {
    for pass in strand.passes { carriers[pass.segment].add(index) }
  }

  carriers
}

// Puts each segment as far left as it can go.
fn earliest_columns(order: [Segment], carriers: [Set<Int>], strand_count: Size) -> List<Int> {
  var columns = List.filled(carriers.size, 0), first_free = List.filled(strand_count, 0)
  for segment in order {
    for strand in carriers[segment] { columns[segment] = max(columns[segment], first_free[strand]) }
    for strand in carriers[segment] { first_free[strand] = columns[segment] + 1 }
  }

  columns
}

// Slides each segment right until it meets one that follows it, so that a variety which starts late
// needs no long detour. A segment that nothing follows stays in its earliest column.
fn latest_columns(
  order: [Segment],
  carriers: [Set<Int>],
  strand_count: Size,
  earliest: [Int],
) -> List<Int?> {
  claim result.size == carriers.size
  claim are_apart(result, carriers)
  claim if order.all_distinct(segment => segment) { are_in_order(result, carriers, order, 0) }

  var columns = List<Int?>.filled(carriers.size, none)
  var leftmost = List<Int?>.filled(strand_count, none)
  for at, segment in reverse order {
    invariant columns.size == carriers.size and leftmost.size == strand_count
    invariant are_apart(columns, carriers)
    invariant if order.all_distinct(it => it) { are_in_order(columns, carriers, order, at) }
    invariant every other in 0..columns.size {
      every strand in carriers[other] {
        if columns[other] is some(column) {
          0 <= strand < strand_count and leftmost[strand] is some(bound) and bound <= column
        }
      }
    }

    next = carriers[segment].keys().filter_map(strand => leftmost[strand]).min()
    column = if next is some(taken) { taken - 1 } else { earliest[segment] }
    columns[segment] = column
    for strand in carriers[segment] { leftmost[strand] = column }
  }

  columns
}

// Whether the segments that are placed so far only share a column if they share no strand.
spec fn are_apart(columns: [Int?], carriers: [Set<Int>]) -> Bool {
  columns.size == carriers.size and every a in 0..columns.size {
    every b in 0..columns.size {
      every strand in carriers[a] {
        if a != b and carriers[b].has(strand) and columns[a] is not none {
          columns[a] != columns[b]
        }
      }
    }
  }
}

// Whether the segments of `order[from..]` are placed, and those that share a strand go from left to
// right.
spec fn are_in_order(columns: [Int?], carriers: [Set<Int>], order: [Segment], from: Size) -> Bool {
  columns.size == carriers.size
    and (every i in from..order.size { order[i] < columns.size and columns[order[i]] is not none })
    and every j in from..order.size {
      every i in from..j {
        every strand in carriers[order[i]] {
          if carriers[order[j]].has(strand)
              and columns[order[i]] is some(left)
              and columns[order[j]] is some(right) {
            left < right
          }
        }
      }
    }
}
