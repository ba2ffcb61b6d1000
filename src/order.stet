// Finds the left-to-right order of the segments. The best order is too costly to search for, so
// this holds an election by "ranked pairs": the varieties vote on which of two segments comes
// first, and the results are adopted from the most votes down, except any that contradicts those
// before it.
part order_proofs

import graph
import ./panel { Pass, Segment }
import ./strands { Strand }

// `earlier` should be somewhere to the left of `later`, say this many varieties.
data Link { earlier: Segment, later: Segment, votes: Int }

// Whether both are in the list, and `a` first comes before `b` does.
pub spec fn precedes(list: [Segment], a: Segment, b: Segment) -> Bool {
  list.find(a) is some(i) and list.find(b) is some(j) and i < j
}

// Whether the order has the passes' segments in the same sequence as they do.
pub spec fn is_followed(order: [Segment], passes: [Pass]) -> Bool {
  every at in 1..passes.size { precedes(order, passes[at - 1].segment, passes[at].segment) }
}

// Whether every strand can run from left to right through the segments in this order.
pub spec fn suits_all(order: [Segment], gathered: [Strand], is_flipped: [Bool]) -> Bool {
  every strand in gathered {
    not strand.varieties.is_empty()
      and strands.is_plain(strand.passes, is_flipped)
      and is_followed(order, strand.passes)
  }
}

// Returns every segment once, from left to right.
pub fn find(gathered: [Strand], is_flipped: [Bool]) -> List<Segment> {
  claim result.all_distinct(segment => segment)

  // A strand with more than half of the varieties gets its way.
  claim every strand in gathered {
    if 2 * strand.varieties.size > strands.variety_count(gathered)
        and strands.is_plain(strand.passes, is_flipped) {
      is_followed(result, strand.passes)
    }
  }

  // If any order suits them all, this one does.
  claim every other: List<Segment> {
    if suits_all(other, gathered, is_flipped) { suits_all(result, gathered, is_flipped) }
  }

  var carriers = List.filled(is_flipped.size, 0)
  for strand in gathered {
    for segment in Set.of(strand.passes.map(pass => pass.segment)) {
      carriers[segment] += strand.varieties.size
    }
  }

  // Ties go to the first voter. A ballot takes a leftward stretch for one inversion, which may be
  // wrong, so the strands with the least of that guesswork go first.
  voters = gathered.sorted_by(strand => {
    strand.passes.count(pass => strands.heading(pass, is_flipped) is :left)
  })

  ballots = voters.map(strand => ballot(strand.passes, is_flipped, carriers))
  links = count_votes(voters, ballots, carriers).sorted_by(link => -link.votes)
  starts = ballots.flat_map(segments => segments.map(segment => Int(segment)))

  found = settle(is_flipped.size, links, starts)

  prove is_counted(links, voters, ballots)
  prove every voter, strand in voters {
    if 2 * strand.varieties.size > strands.variety_count(voters)
        and strands.is_plain(strand.passes, is_flipped) {
      is_followed(found, strand.passes)
    }
  } by {
    majority_wins(voters, ballots, links, found, voter)
  }

  prove every other: List<Segment> {
    if suits_all(other, voters, is_flipped) { suits_all(found, voters, is_flipped) }
  } by {
    agreement_wins(voters, ballots, links, found, other, is_flipped)
  }

  found
}

// Adopts the links in turn, and returns an order that obeys those that were adopted.
fn settle(segment_count: Size, links: [Link], starts: [Int]) -> List<Segment> {
  claim result.all_distinct(segment => segment)
  claim is_settled(result, links)

  // The first guess only saves time, since a link that it already obeys needs no search.
  var ranking = Ranking.new(depth_first_order(segment_count, links, starts))
  var adopted = List<Link>()
  for at, link in links {
    invariant ranking.has_positions()
    invariant every list: List<Segment> {
      if obeys(list, links[..at]) { ranking.agrees_with(list) }
    }

    invariant every list: List<Segment> {
      every done in 0..at {
        if obeys(list, links[..done + 1]) { adopted.has(links[done]) }
      }
    }

    if ranking.adopt(link) { adopted.push(link) }
  }

  // The library's search isn't proved to obey the links, so that's checked.
  found = Ranking.new(depth_first_order(segment_count, adopted, starts))
  if adopted.any(link => found.position[link.earlier] >= found.position[link.later]) {
    panic("the order obeys every adopted link")
  }

  found.order
}

// The order that one strand votes for: its segments without repeats, and with each stretch that it
// runs leftward put back the other way. So `A C- B- D` votes for `A B C D`.
fn ballot(passes: [Pass], is_flipped: [Bool], carriers: [Int]) -> List<Segment> {
  claim result.all_distinct(segment => segment)
  claim if strands.is_plain(passes, is_flipped) { result == passes.map(pass => pass.segment) }

  var segments = passes.map(pass => pass.segment), at = 0
  while at < passes.size {
    if strands.heading(passes[at], is_flipped) is :left {
      size = leftward_size(passes[at..], is_flipped, carriers)
      segments[at..at + size].reverse()
      at += size
    } else {
      at += 1
    }
  }

  Set.of(segments).keys()
}

// The length of the leftward stretch that `passes` begins with. A rare segment that's only seen
// inside an inversion gets flipped, and so runs rightward, but it's still part of that stretch.
fn leftward_size(passes: [Pass], is_flipped: [Bool], carriers: [Int]) -> Int {
  var last = 0
  for at in 1..passes.size {
    pass = passes[at]
    if strands.heading(pass, is_flipped) is :left {
      last = at
    } else if pass.direction != passes[last].direction
        or carriers[pass.segment] >= carriers[passes[last].segment] {
      break
    }
  }

  last + 1
}

// The pairs that one ballot puts to the vote: each segment and its neighbors, and the nearest ones
// that more varieties carry. Those keep varieties with different rare segments from splitting the
// vote on the common segments around them.
fn nominations(segments: [Segment], carriers: [Int]) -> List<(Segment, Segment)> {
  claim every at in 1..segments.size { result.has((segments[at - 1], segments[at])) }

  var pairs = List<(Segment, Segment)>(), waiting = List<Segment>()
  for at, segment in segments {
    while waiting.last() is some(earlier) {
      invariant at == 0
        or waiting.last() == segments[at - 1]
        or pairs.has((segments[at - 1], segment))

      pairs.push((earlier, segment))
      if carriers[earlier] >= carriers[segment] { break }
      _ = waiting.pop()
    }

    waiting.push(segment)
  }

  pairs
}

// A link for each nominated pair, in its winning direction. A tie goes to the first to nominate it.
fn count_votes(voters: [Strand], ballots: [List<Segment>], carriers: [Int]) -> List<Link> {
  proved require voters.size == ballots.size
  proved require every segments in ballots { segments.all_distinct(segment => segment) }
  claim every link in result { is_won(link, voters, ballots) }
  claim every segments in ballots {
    every at in 1..segments.size { has_link(result, segments[at - 1], segments[at]) }
  }

  positions = find_positions(ballots, carriers.size)
  var links = List<Link>(), counted = Set<(Segment, Segment)>()
  for voter, segments in ballots {
    invariant every link in links { is_won(link, voters, ballots) }
    invariant every pair in counted { has_link(links, pair.0, pair.1) }
    invariant every done in ballots[..voter] {
      every at in 1..done.size {
        counted.has((min(done[at - 1], done[at]), max(done[at - 1], done[at])))
      }
    }

    spec counted_before = counted
    pairs = nominations(segments, carriers)
    for index, (first, second) in pairs {
      invariant every link in links { is_won(link, voters, ballots) }
      invariant every pair in counted { has_link(links, pair.0, pair.1) }
      invariant every pair in counted_before { counted.has(pair) }
      invariant every pair in pairs[..index] {
        counted.has((min(pair.0, pair.1), max(pair.0, pair.1)))
      }

      pair = (min(first, second), max(first, second))
      if counted.has(pair) { continue }
      counted.add(pair)

      (ayes, noes) = tally(voters, positions[first], positions[second])
      prove ayes == support(voters, ballots, first, second) by {
        same_support(voters, ballots, positions, first, second)
      }

      prove noes == support(voters, ballots, second, first) by {
        same_support(voters, ballots, positions, second, first)
      }

      (earlier, later) = if ayes >= noes { (first, second) } else { (second, first) }
      links.push(Link { earlier, later, votes: max(ayes, noes) })
    }
  }

  links
}

// For each segment, its position on each ballot that has it.
fn find_positions(ballots: [List<Segment>], segment_count: Size) -> List<Map<Int, Int>> {
  proved require every segments in ballots { segments.all_distinct(segment => segment) }
  claim are_positions(result, ballots)

  var positions = List.filled(segment_count, Map<Int, Int>())
  for voter, segments in ballots {
    invariant are_positions(positions, ballots[..voter])

    spec before = positions
    for position, segment in segments {
      invariant every other in 0..positions.size {
        every v: Int {
          positions[other].get(v)
            == if v == voter {
              segments[..position].find(Segment(other))
            } else {
              before[other].get(v)
            }
        }
      }

      positions[segment][voter] = position
    }
  }

  positions
}

// How many varieties have the first segment before the second, and how many have it after. Each is
// given by its positions.
fn tally(voters: [Strand], first: Map<Int, Int>, second: Map<Int, Int>) -> (Int, Int) {
  claim result.0 == range_list(0, voters.size).sum(voter => vote(voters, voter, first, second))
  claim result.1 == range_list(0, voters.size).sum(voter => vote(voters, voter, second, first))

  var ayes = 0, noes = 0
  spec var done = List<Int>()
  for voter, position in first {
    invariant every v: Int { done.has(v) == (first.has(v) and not _rest.has(v)) }
    invariant ayes == votes_among(done, voters, first, second)
    invariant noes == votes_among(done, voters, second, first)

    proof one_more_voter(done, voter, voters, first, second)
    proof one_more_voter(done, voter, voters, second, first)
    spec done = done + [voter]
    other = second.get(voter) else continue
    votes = voters[voter].varieties.size
    if position < other { ayes += votes }
    if other < position { noes += votes }
  }

  (ayes, noes)
}

// An order that obeys all of the links, if they have no cycle. Where they leave a choice, a chain
// of rare segments stays in one piece, right after the segment that it branches from.
fn depth_first_order(segment_count: Size, links: [Link], starts: [Int]) -> List<Segment> {
  var successors = List.filled(segment_count, List<Int>())
  for link in links { successors[link.earlier].push(link.later) }

  // allow(slow-guard): checking the starts costs no more than the search does
  graph.Graph.of_lists(successors).postorder(starts).reversed().map(node => Segment(node))
}

// The links that have been adopted, and an order that obeys them. `position` is the inverse of
// `order`.
type Ranking { order: List<Segment>, position: List<Int>, successors: List<List<Segment>> }

fn Ranking.new(take order: List<Segment>) -> Ranking {
  claim result.has_positions() and result.order.all_distinct(segment => segment)
  claim every later in result.successors { later.is_empty() }

  var position = List.filled(order.size, 0)
  for at, segment in order { position[segment] = at }
  for at, segment in order {
    if position[segment] != at or order[position[at]] != at {
      panic("an order has each segment once")
    }
  }

  Ranking { successors: List.filled(order.size, List<Segment>()), order, position }
}

// Returns false, and changes nothing, if the link contradicts those that were adopted before.
fn Ranking.adopt(edit self, link: Link) -> Bool {
  proved require @has_positions()
  claim @has_positions()

  // A link that agrees with the same order as all those before it is adopted.
  claim every list: List<Segment> {
    if (old self).agrees_with(list) and precedes(list, link.earlier, link.later) {
      result and @agrees_with(list)
    }
  }

  (low, high) = (@position[link.later], @position[link.earlier])
  if low < high {
    // Whatever has to follow `later` moves with it, to just past `earlier`.
    var moving = List.filled(high - low + 1, false)
    moving[0] = true
    for at in low..high {
      invariant moving.size == high - low + 1 and @all_follow(link.later, moving, low)

      if not moving[at - low] { continue }
      for next in @successors[@order[at]] {
        if next == link.earlier { return false }
        if @position[next] < high { moving[@position[next] - low] = true }
      }
    }

    @order[low..high + 1].sort_by(segment => moving[@position[segment] - low])
    spec before = @position
    for at in low..high + 1 {
      invariant every segment in 0..@position.size {
        if @order[low..at].has(Segment(segment)) {
          low <= @position[segment] < at and @order[@position[segment]] == segment
        } else {
          @position[segment] == before[segment]
        }
      }

      @position[@order[at]] = at
    }
  }

  @successors[link.earlier].push(link.later)
  true
}
