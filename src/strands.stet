// Which varieties share a strand, and which segments are flipped for display.
import ./panel { Pass, Segment, Variety }

// The varieties that have one list of passes.
pub data Strand { varieties: List<Variety>, passes: List<Pass> }

// The strands are in the order of their first varieties.
pub fn gather(varieties: [Variety]) -> List<Strand> {
  // A strand has all the varieties with its list, each as often as it was given, and no others.
  claim every strand in result {
    strand.varieties == varieties.filter(variety => variety.passes == strand.passes)
  }

  claim every strand in result { not strand.varieties.is_empty() }
  claim every i in 0..result.size {
    every j in 0..i { result[i].passes != result[j].passes }
  }

  // No variety is left out.
  claim every variety in varieties {
    any strand in result { strand.varieties.has(variety) }
  }

  claim variety_count(result) == varieties.size

  groups = varieties.group_by(variety => copy variety.passes)
  proof sum_by_groups(varieties, variety => variety.passes, groups, _ => 1)
  groups.entry_list().map(group => Strand { varieties: group.value, passes: group.key })
}

pub spec fn variety_count(gathered: [Strand]) -> Int {
  gathered.sum(strand => strand.varieties.size)
}

// Says for each segment whether it's flipped.
pub fn flips(segment_count: Size, varieties: [Variety]) -> List<Bool> {
  claim result.size == segment_count
  claim every segment in 0..segment_count {
    result[segment] == is_mostly_backward(varieties, segment)
  }

  // How many more passes run backward than forward.
  var lead = List.filled(segment_count, 0)
  for index, variety in varieties {
    invariant every segment in 0..segment_count {
      lead[segment]
        == 2 * backward_passes(varieties[..index], segment)
          - all_passes(varieties[..index], segment)
    }

    spec before = lead
    for at, pass in variety.passes {
      invariant every segment in 0..segment_count {
        lead[segment] - before[segment]
          == 2 * backward_in(variety.passes[..at], segment) - all_in(variety.passes[..at], segment)
      }

      lead[pass.segment] += if pass.direction is :backward { 1 } else { -1 }
    }
  }

  lead.map(votes => votes > 0)
}

pub spec fn is_mostly_backward(varieties: [Variety], segment: Segment) -> Bool {
  2 * backward_passes(varieties, segment) > all_passes(varieties, segment)
}

spec fn all_passes(varieties: [Variety], segment: Segment) -> Int {
  varieties.sum(variety => all_in(variety.passes, segment))
}

spec fn backward_passes(varieties: [Variety], segment: Segment) -> Int {
  varieties.sum(variety => backward_in(variety.passes, segment))
}

spec fn all_in(passes: [Pass], segment: Segment) -> Int {
  passes.count(pass => pass.segment == segment)
}

spec fn backward_in(passes: [Pass], segment: Segment) -> Int {
  passes.count(pass => pass.segment == segment and pass.direction is :backward)
}

// The way that a strand travels across the picture. `sign` is that of the change in x.
pub table Heading | opposite: Heading | sign: Int {
  right           | :left             | 1
  left            | :right            | -1
}

// A segment is read forward from left to right, unless it's flipped.
pub fn heading(pass: Pass, is_flipped: [Bool]) -> Heading {
  if (pass.direction is :backward) == is_flipped[pass.segment] { :right } else { :left }
}

// Whether the passes have no repeat, and each reads its segment from left to right as it's shown.
pub spec fn is_plain(passes: [Pass], is_flipped: [Bool]) -> Bool {
  passes.all_distinct(pass => pass.segment) and every pass in passes {
    is_flipped.get(pass.segment) == (pass.direction is :backward)
  }
}
