// Why the vote follows the majority. Only proofs use this.
part of order

// How many varieties vote for `a` before `b`.
spec fn support(voters: [Strand], ballots: [List<Segment>], a: Segment, b: Segment) -> Int {
  range_list(0, voters.size).sum(voter => backing(voters, ballots, voter, a, b))
}

// One voter's part of that.
spec fn backing(
  voters: [Strand],
  ballots: [List<Segment>],
  voter: Int,
  a: Segment,
  b: Segment,
) -> Int {
  if ballots.get(voter) is some(segments) and precedes(segments, a, b) {
    weight(voters, voter)
  } else {
    0
  }
}

spec fn weight(voters: [Strand], voter: Int) -> Int {
  if voters.get(voter) is some(strand) { strand.varieties.size } else { 0 }
}

// Whether the link's votes were counted right, and its opposite has no more.
spec fn is_won(link: Link, voters: [Strand], ballots: [List<Segment>]) -> Bool {
  link.votes == support(voters, ballots, link.earlier, link.later)
    and link.votes >= support(voters, ballots, link.later, link.earlier)
}

// Whether a link joins the two, either way round.
spec fn has_link(links: [Link], a: Segment, b: Segment) -> Bool {
  any link in links {
    (link.earlier == a and link.later == b) or (link.earlier == b and link.later == a)
  }
}

spec fn are_positions(positions: [Map<Int, Int>], ballots: [List<Segment>]) -> Bool {
  every segment: Segment {
    every voter: Int {
      segment >= positions.size
        or positions[segment].get(voter)
          == if ballots.get(voter) is some(segments) { segments.find(segment) } else { none }
    }
  }
}

// One voter's votes for the first segment before the second, by their positions.
spec fn vote(voters: [Strand], voter: Int, first: Map<Int, Int>, second: Map<Int, Int>) -> Int {
  if first.get(voter) is some(i) and second.get(voter) is some(j) and i < j {
    weight(voters, voter)
  } else {
    0
  }
}

proof fn same_support(
  voters: [Strand],
  ballots: [List<Segment>],
  positions: [Map<Int, Int>],
  a: Segment,
  b: Segment,
) {
  require are_positions(positions, ballots), a < positions.size, b < positions.size
  claim support(voters, ballots, a, b)
    == range_list(0, voters.size).sum(voter => vote(voters, voter, positions[a], positions[b]))
}

spec fn votes_among(
  done: [Int],
  voters: [Strand],
  first: Map<Int, Int>,
  second: Map<Int, Int>,
) -> Int {
  range_list(0, voters.size)
    .sum(voter => if done.has(voter) { vote(voters, voter, first, second) } else { 0 })
}

proof fn one_more_voter(
  done: [Int],
  voter: Int,
  voters: [Strand],
  first: Map<Int, Int>,
  second: Map<Int, Int>,
) {
  require not done.has(voter)
  claim votes_among(done + [voter], voters, first, second)
    == votes_among(done, voters, first, second) + vote(voters, voter, first, second)

  if 0 <= voter < voters.size {
    sum_differs_at(
      range_list(0, voters.size),
      voter,
      v => if (done + [voter]).has(v) { vote(voters, v, first, second) } else { 0 },
      v => if done.has(v) { vote(voters, v, first, second) } else { 0 },
    )
  }
}

spec fn obeys(list: [Segment], links: [Link]) -> Bool {
  every link in links { precedes(list, link.earlier, link.later) }
}

spec fn Ranking.has_positions(self) -> Bool {
  every segment, at in @position { 0 <= at < @order.size and @order[at] == segment }
}

// Whether the list obeys every link that's been adopted.
spec fn Ranking.agrees_with(self, list: [Segment]) -> Bool {
  every earlier, successors in @successors {
    every later in successors { precedes(list, Segment(earlier), later) }
  }
}

// Whether the adopted links force all the moving segments to stay behind the leader. `moving` is by
// position, from `low` on.
spec fn Ranking.all_follow(self, leader: Segment, moving: [Bool], low: Int) -> Bool {
  every list: List<Segment> {
    every at in low..low + moving.size {
      if @agrees_with(list) and moving[at - low] {
        @order.get(at) is some(segment) and (segment == leader or precedes(list, leader, segment))
      }
    }
  }
}

// Whether the order obeys each link for which any order obeys both it and all those before it.
spec fn is_settled(order: [Segment], links: [Link]) -> Bool {
  every list: List<Segment> {
    every at, link in links {
      if obeys(list, links[..at + 1]) { precedes(order, link.earlier, link.later) }
    }
  }
}

// Whether no ballot has a repeat, and a plain strand's is just its segments.
spec fn are_ballots(ballots: [List<Segment>], voters: [Strand], is_flipped: [Bool]) -> Bool {
  ballots.size == voters.size and every voter, strand in voters {
    ballots[voter].all_distinct(segment => segment)
      and if strands.is_plain(strand.passes, is_flipped) {
        ballots[voter] == strand.passes.map(pass => pass.segment)
      }
  }
}

// Whether the links are the vote's results, from the most votes down.
spec fn is_counted(links: [Link], voters: [Strand], ballots: [List<Segment>]) -> Bool {
  (every link in links { is_won(link, voters, ballots) })
    and (every j in 0..links.size {
      every i in 0..j { links[i].votes >= links[j].votes }
    })
    and every segments in ballots {
      every at in 1..segments.size { has_link(links, segments[at - 1], segments[at]) }
    }
}

// A pair has at least the votes of a voter who's for it, and at most the others' if that one isn't.
proof fn support_bounds(
  voters: [Strand],
  ballots: [List<Segment>],
  voter: Int,
  a: Segment,
  b: Segment,
) {
  require ballots.size == voters.size, 0 <= voter < voters.size
  claim if precedes(ballots[voter], a, b) {
    support(voters, ballots, a, b) >= weight(voters, voter)
  } else {
    support(voters, ballots, a, b) <= strands.variety_count(voters) - weight(voters, voter)
  }

  spec everyone = range_list(0, voters.size)
  sum_without(everyone, voter, v => weight(voters, v))
}

// The majority's own links have more than half of the votes, and so does every link before them.
// Such a link has the majority's vote, so its ballot obeys them all.
proof fn majority_wins(
  voters: [Strand],
  ballots: [List<Segment>],
  links: [Link],
  found: [Segment],
  voter: Int,
) {
  require ballots.size == voters.size, 0 <= voter < voters.size
  require 2 * weight(voters, voter) > strands.variety_count(voters)
  require ballots[voter].all_distinct(segment => segment)
  require is_counted(links, voters, ballots), is_settled(found, links)
  claim every at in 1..ballots[voter].size {
    precedes(found, ballots[voter][at - 1], ballots[voter][at])
  }

  spec list = ballots[voter]
  prove every link in links {
    (link.votes >= weight(voters, voter)) == precedes(list, link.earlier, link.later)
      and not precedes(list, link.later, link.earlier)
  } by {
    support_bounds(voters, ballots, voter, link.earlier, link.later)
  }

  // The prover finds the rest. The links are sorted by their votes, so the ballot obeys all that
  // come before one of its own. So the order obeys its links, and each two neighbors on it have
  // one.
}

// If one order suits all the voters, then it obeys every link that has a vote.
proof fn agreement_wins(
  voters: [Strand],
  ballots: [List<Segment>],
  links: [Link],
  found: [Segment],
  other: List<Segment>,
  is_flipped: [Bool],
) {
  require are_ballots(ballots, voters, is_flipped), suits_all(other, voters, is_flipped)
  require is_counted(links, voters, ballots), is_settled(found, links)
  claim suits_all(found, voters, is_flipped)

  prove every voter, strand in voters {
    every a: Segment {
      every b: Segment {
        if precedes(ballots[voter], a, b) { precedes(other, a, b) }
      }
    }
  } by {
    followed_at_any_distance(other, strand.passes)
  }

  prove every link in links {
    if link.votes > 0 { precedes(other, link.earlier, link.later) }
  } by {
    if not precedes(other, link.earlier, link.later) {
      sum_bounds(
        range_list(0, voters.size),
        v => backing(voters, ballots, v, link.earlier, link.later),
        0,
        0,
      )
    }
  }

  // So the order that was found obeys those links too, and each two neighbors have one.
  prove every link in links {
    if link.votes > 0 { precedes(found, link.earlier, link.later) }
  }

  prove every voter, segments in ballots {
    every at in 1..segments.size { precedes(found, segments[at - 1], segments[at]) }
  } by {
    prove precedes(segments, segments[at - 1], segments[at])
    support_bounds(voters, ballots, voter, segments[at - 1], segments[at])
  }
}

proof fn followed_at_any_distance(order: [Segment], passes: [Pass]) {
  require is_followed(order, passes)
  claim every j in 0..passes.size {
    every i in 0..j { precedes(order, passes[i].segment, passes[j].segment) }
  }

  if passes.size > 0 { followed_at_any_distance(order, passes[..passes.size - 1]) }
}
