// Orders the strands from top to bottom, so that those that share a rearrangement lie side by side
// and take their detours together.
import ./panel { Pass }
import ./strands { Strand }

// Two segment ends that a strand joins, the lower first. Segment n's ends are 2n and 2n + 1, so a
// junction is the same whichever way it's read.
type Junction = (Int, Int)

// A list's two tips are joined to this, so that a lost start or end makes a new junction too.
const outside = -1

fn junctions(passes: [Pass]) -> Set<Junction> {
  var found = Set<Junction>(), exit = outside
  for pass in passes {
    entry = 2 * pass.segment + if pass.direction is :forward { 0 } else { 1 }
    found.add((min(exit, entry), max(exit, entry)))
    exit = 2 * pass.segment + if pass.direction is :forward { 1 } else { 0 }
  }

  found.add((outside, exit))
  found
}

// For each strand, its junctions that at most half of the varieties have. Each is given as a rank,
// from the most widely shared down.
fn rearrangements(gathered: [Strand]) -> List<List<Int>> {
  claim result.size == gathered.size

  var carriers = Map<Junction, Int>()
  for strand in gathered {
    for junction in junctions(strand.passes) {
      carriers.get_or_insert(junction, 0) += strand.varieties.size
    }
  }

  variety_count = gathered.sum(strand => strand.varieties.size)
  unusual = carriers.entry_list().filter(entry => 2 * entry.value <= variety_count)
  var ranks = Map<Junction, Int>()
  for rank, entry in unusual.sorted_by(entry => -entry.value) { ranks[entry.key] = rank }

  gathered.map(strand => {
    junctions(strand.passes).keys().filter_map(junction => ranks.get(junction)).sorted()
  })
}

// The strands' indexes from top to bottom, in two halves that don't split a family.
pub data Arrangement { upper: List<Int>, lower: List<Int> }

// The families go to the top and the bottom in turn, where their detours cross little, and the
// strands with no rearrangement are left in the middle.
pub fn arrange(gathered: [Strand]) -> Arrangement {
  // Every strand gets one place.
  claim is_permutation(result.upper + result.lower, range_list(0, gathered.size))

  keys = rearrangements(gathered)
  everyone = List.filled_by(gathered.size, index => index)

  // If the rearrangements were inherited down a family tree, this sort keeps each branch together.
  rearranged = everyone
    .filter(index => not keys[index].is_empty())
    .sorted_by(index => keys[index] + [Int.max_value()])

  var halves = Arrangement { upper: [], lower: [] }
  families = rearranged.chunks_by(index => keys[index][0])
  for at, family in families {
    invariant is_permutation(halves.upper + halves.lower, families[..at].flat_map(done => done))

    halves.add(family)
  }

  plain = everyone.filter(index => keys[index].is_empty())
  prove families.flat_map(family => family) == rearranged
  prove everyone == range_list(0, gathered.size)
  halves.add(plain)
  halves.lower.reverse()
  halves
}

// Adds the strands to the smaller half.
fn Arrangement.add(edit self, family: [Int]) {
  claim is_permutation(@upper + @lower, old @upper + old @lower + family)

  if @upper.size <= @lower.size { @upper.extend(family) } else { @lower.extend(family) }
}
