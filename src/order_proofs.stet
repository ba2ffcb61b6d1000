// Why the vote follows the majority. Only proofs use this.
part of order

// How many varieties vote for `a` before `b`.
spec fn support(voters: [Strand], ballots: [List<Segment>], a: Segment, b: Segment) -> Int {
  range_list(0, voters.size).sum(voter => {
    if ballots.get(voter) is some(segments) and precedes(segments, a, b) {
      weight(voters, voter)
    } else {
      0
    }
  })
}

spec fn weight(voters: [Strand], voter: Int) -> Int {
  if voters.get(voter) is some(strand) { strand.varieties.size } else { 0 }
}

// Whether the link's votes were counted right, and its opposite has no more.
spec fn is_won(link: Link, voters: [Strand], ballots: [List<Segment>]) -> Bool {
  link.votes == support(voters, ballots, link.earlier, link.later)
    and link.votes >= support(voters, ballots, link.later, link.earlier)
}

// Whether a link joins the two, either way round.
spec fn has_link(links: [Link], a: Segment, b: Segment) -> Bool {
  any link in links {
    (link.earlier == a and link.later == b) or (link.earlier == b and link.later == a)
  }
}

spec fn are_positions(positions: [Map<Int, Int>], ballots: [List<Segment>]) -> Bool {
  every segment: Segment {
    every voter: Int {
      segment >= positions.size
        or positions[segment].get(voter)
          == if ballots.get(voter) is some(segments) { segments.find(segment) } else { none }
    }
  }
}

// One voter's votes for the first segment before the second, by their positions.
spec fn vote(voters: [Strand], voter: Int, first: Map<Int, Int>, second: Map<Int, Int>) -> Int {
  if first.get(voter) is some(i) and second.get(voter) is some(j) and i < j {
    weight(voters, voter)
  } else {
    0
  }
}

proof fn same_support(
  voters: [Strand],
  ballots: [List<Segment>],
  positions: [Map<Int, Int>],
  a: Segment,
  b: Segment,
) {
  require are_positions(positions, ballots), a < positions.size, b < positions.size
  claim support(voters, ballots, a, b)
    == range_list(0, voters.size).sum(voter => vote(voters, voter, positions[a], positions[b]))
}

spec fn votes_among(
  done: [Int],
  voters: [Strand],
  first: Map<Int, Int>,
  second: Map<Int, Int>,
) -> Int {
  range_list(0, voters.size)
    .sum(voter => if done.has(voter) { vote(voters, voter, first, second) } else { 0 })
}

proof fn one_more_voter(
  done: [Int],
  voter: Int,
  voters: [Strand],
  first: Map<Int, Int>,
  second: Map<Int, Int>,
) {
  require not done.has(voter)
  claim votes_among(done + [voter], voters, first, second)
    == votes_among(done, voters, first, second) + vote(voters, voter, first, second)

  if 0 <= voter < voters.size {
    sum_differs_at(
      range_list(0, voters.size),
      voter,
      v => if (done + [voter]).has(v) { vote(voters, v, first, second) } else { 0 },
      v => if done.has(v) { vote(voters, v, first, second) } else { 0 },
    )
  }
}

spec fn obeys(list: [Segment], links: [Link]) -> Bool {
  every link in links { precedes(list, link.earlier, link.later) }
}

spec fn Ranking.has_positions(self) -> Bool {
  every segment, at in @position { 0 <= at < @order.size and @order[at] == segment }
}

// Whether the list obeys every link that's been adopted.
spec fn Ranking.agrees_with(self, list: [Segment]) -> Bool {
  every earlier, successors in @successors {
    every later in successors { precedes(list, Segment(earlier), later) }
  }
}

// Whether the adopted links force all the moving segments to stay behind the leader. `moving` is by
// position, from `low` on.
spec fn Ranking.all_follow(self, leader: Segment, moving: [Bool], low: Int) -> Bool {
  every list: List<Segment> {
    every at in low..low + moving.size {
      if @agrees_with(list) and moving[at - low] {
        @order.get(at) is some(segment) and (segment == leader or precedes(list, leader, segment))
      }
    }
  }
}
