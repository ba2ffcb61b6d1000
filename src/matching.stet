// Matches as many of a variety's passes with a reference's as possible, in order.
//
// This is the usual table for a longest common subsequence. It has a row for each tail of the
// reference, which says how many matches that tail can make with each tail of the variety. Those
// counts go up by 0 or 1 along a row, so a row is kept as bits, and 64 cells are worked out at
// once. Unlike a diff, it takes no longer if the lists differ by a large inversion or move.
import ./panel { Pass }

// The positions of two equal passes.
pub data Match { reference: Size, variety: Size }

// Bit n is set if the variety's last n + 1 passes can make one more match than its last n can.
type Row { words: List<u64> }

// Where the variety has one pass, within the word of a row at `index`.
type Mask { index: Size, bits: u64 }

// In a tie, this takes the earliest positions in the reference, and then in the variety.
pub fn longest(reference: [Pass], variety: [Pass]) -> List<Match> {
  // Most inversions have nothing changed inside, and so need no table.
  if reference == variety {
    return List.filled_by(reference.size, at => Match { reference: at, variety: at })
  }

  masks = find_masks(variety)
  places = reference.map(pass => if masks.get(pass) is some(found) { found[..] } else { [] })

  // The rows are made from the last to the first, but used from the first to the last. To save
  // memory, only one is kept for each block of them, and the rest are made again when it's reached.
  block_size = reference.size.isqrt() + 1
  var row = Row { words: List.filled(variety.size.ceil_div(64), u64(0)) }, kept = List<Row>()
  for at in reverse 0..reference.size {
    if (at + 1) % block_size == 0 or at + 1 == reference.size { kept.push(row) }
    row.extend(places[at])
  }

  var matches = List<Match>(), tail = variety.size
  most = row.count(tail)
  for start in 0..reference.size by block_size {
    block = places[start..min(start + block_size, reference.size)]
    rows = rows_after(block, kept.pop() else panic("each block has a row"))
    for offset, pass_places in block {
      // Take this pass at its next place, unless that leaves room for too few after it.
      rest = next_place(pass_places, tail) else continue
      if matches.size + 1 + rows[offset].count(rest) == most {
        matches.push(Match { reference: start + offset, variety: variety.size - 1 - rest })
        tail = rest
      }
    }
  }

  matches
}

// A pass's bit is the number of passes after it. Its masks are in rising order, and none is 0.
fn find_masks(variety: [Pass]) -> Map<Pass, List<Mask>> {
  var masks = Map<Pass, List<Mask>>()
  for after in 0..variety.size {
    edit own = masks.get_or_insert(variety[variety.size - 1 - after], [])
    if own.last()?.index != after / 64 { own.push(Mask { index: after / 64, bits: 0 }) }
    own[own.size - 1].bits |= u64(1) << (after % 64)
  }

  masks
}

// The bit of the earliest of these places that's among the variety's last `tail` passes.
fn next_place(places: [Mask], tail: Size) -> Size? {
  for mask in reverse places[..places.partition_point(each => each.index <= tail / 64)] {
    bits = if mask.index < tail / 64 { mask.bits } else { low_bits(mask.bits, tail % 64) }
    if bits != 0 { return 64 * mask.index + bits.bit_width() - 1 }
  }

  none
}

// The row for the tail after each pass of a block, given the last of those rows.
fn rows_after(block: [[Mask]], take last: Row) -> List<Row> {
  var row = last, rows = List<Row>()
  for places in reverse block {
    rows.push(row)
    row.extend(places)
  }

  rows.reverse()
  rows
}

// Adds a pass to the front of the reference's tail, given where the variety has that pass. In each
// run of clear bits, the lowest such place gets set, and the set bit above the run is cleared,
// since its match can now be made in a shorter tail. One long subtraction does that to all of the
// runs.
fn Row.extend(edit self, places: [Mask]) {
  var borrows = false
  for at, mask in places {
    word = @words[mask.index]
    fresh = mask.bits & ~word
    difference = word -% fresh -% if borrows { 1 } else { 0 }
    @words[mask.index] = difference & (word | mask.bits)
    borrows = word < fresh or (borrows and word == 0)

    // Up to the next mask, the only thing to subtract is the borrow.
    var index = mask.index + 1
    end = places.get(at + 1)?.index else @words.size
    while borrows and index < end {
      borrows = @words[index] == 0
      @words[index] &= @words[index] -% 1
      index += 1
    }
  }
}

// How many matches can be made in the variety's last `tail` passes.
fn Row.count(self, tail: Size) -> Int {
  whole = @words[..tail / 64].sum(word => word.count_ones())
  if tail % 64 == 0 { whole } else { whole + low_bits(@words[tail / 64], tail % 64).count_ones() }
}

fn low_bits(word: u64, count: Size) -> u64 { word & ((u64(1) << count) - 1) }
