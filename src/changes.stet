// Finds how a variety's list differs from a reference's.
import ./matching
import ./panel { Pass, Segment }

// These are in alphabetical order.
pub type Word = deletion | insertion | inversion | move | repeat

// `from` is the reference's stretch, which has `position` passes before it, and `to` replaces it.
pub data Change { position: Size, kind: List<Word>, from: List<Pass>, to: List<Pass> }

// A stretch of the reference, `from`, and a stretch of the variety, `to`. The ends are exclusive.
type Region { from_start: Size, from_end: Size, to_start: Size, to_end: Size }

// How many passes each whole list makes through each of its segments.
type Counts { reference: Map<Segment, Int>, variety: Map<Segment, Int> }

// The changes are in no particular order.
pub fn find(reference: [Pass], variety: [Pass]) -> List<Change> {
  claim applied(result, reference) == variety

  counts = Counts { reference: count_passes(reference), variety: count_passes(variety) }
  var changes = List<Change>()
  for gap in find_gaps(reference, variety) {
    inversions = find_inversions(gap, reference, variety)
    for rest in gap.without(inversions) {
      changes.push(counts.replacement(rest.from_start, rest.from(reference), rest.to(variety)))
    }

    for inversion in inversions {
      (position, from) = (inversion.from_start, inversion.from(reference))
      changes.push(Change { position, kind: [:inversion], from, to: turned(from) })

      // This finds the same matches that gave the inversion its ends.
      to = turned(inversion.to(variety))
      for inner in find_gaps(from, to) {
        changes.push(
          counts.replacement(position + inner.from_start, inner.from(from), inner.to(to))
        )
      }
    }
  }

  if applied(changes, reference) != variety { panic("the changes give back the variety's list") }
  changes
}

// Makes the other changes to the reference, and then turns the inversions. Returns none if the
// changes don't fit the reference.
pub fn applied(changes: [Change], reference: [Pass]) -> List<Pass>? {
  in_order = changes.sorted_by(change => (change.position, change.from.size))
  for change in in_order {
    if reference.slice(change.position, change.position + change.from.size) != change.from {
      return none
    }
  }

  // `landings` says where each of the reference's passes is in the list, unless it was taken out.
  var list = List<Pass>(), landings = List<Size?>()
  for change in in_order.filter(each => each.kind != [:inversion]) {
    keep(try reference.slice(landings.size, change.position), edit list, edit landings)
    list.extend(change.to)
    landings.grow_by(change.from.size, none)
  }

  keep(reference[landings.size..], edit list, edit landings)

  // An inversion goes from its own first pass to its last, so what's put in at an edge is outside.
  for change in in_order.filter(each => each.kind == [:inversion]) {
    if change.from.is_empty() or change.to != turned(change.from) { return none }
    start = try landings[change.position]
    end = (try landings[change.position + change.from.size - 1]) + 1
    for offset, pass in turned(list[start..end]) { list[start + offset] = pass }
  }

  list
}

fn keep(passes: [Pass], edit list: List<Pass>, edit landings: List<Size?>) {
  for pass in passes {
    landings.push(list.size)
    list.push(pass)
  }
}

fn find_gaps(reference: [Pass], variety: [Pass]) -> List<Region> {
  whole = Region { from_start: 0, from_end: reference.size, to_start: 0, to_end: variety.size }
  whole.without(matching.longest(reference, variety).map(pair => Region {
    from_start: pair.reference,
    from_end: pair.reference + 1,
    to_start: pair.variety,
    to_end: pair.variety + 1,
  }))
}

// Returns a gap's inversions from left to right.
fn find_inversions(gap: Region, reference: [Pass], variety: [Pass]) -> List<Region> {
  var inversions = List<Region>(), waiting = find_tangles(gap, reference, variety)
  while waiting.pop() is some(region) {
    matches = matching.longest(region.from(reference), turned(region.to(variety)))
    (some(first), some(last)) = (matches.first(), matches.last())
      else panic("a gap has no equal passes, so a segment that's shared matches when it's turned")

    inversion = Region {
      from_start: region.from_start + first.reference,
      from_end: region.from_start + last.reference + 1,
      to_start: region.to_end - last.variety - 1,
      to_end: region.to_end - first.variety,
    }

    inversions.push(inversion)
    for side in region.without([inversion]) {
      waiting.append(find_tangles(side, reference, variety))
    }
  }

  inversions.sorted_by(inversion => inversion.from_start)
}

// Splits a gap into the smallest regions that keep each shared segment's passes together, from left
// to right. An inversion can't reach across two of them, so searching each by itself finds the same
// ones. Otherwise a long row of inversions would be searched again for each one in it.
fn find_tangles(gap: Region, reference: [Pass], variety: [Pass]) -> List<Region> {
  var spans = Map<Segment, (Size, Size)>()
  for at in gap.to_start..gap.to_end {
    spans.get_or_insert(variety[at].segment, (at, at)).1 = at + 1
  }

  var tangles = List<Region>()
  for at in gap.from_start..gap.from_end {
    (to_start, to_end) = spans.get(reference[at].segment) else continue
    var tangle = Region { from_start: at, from_end: at + 1, to_start, to_end }
    while tangles.last() is some(earlier) and earlier.to_end > tangle.to_start {
      tangle.from_start = earlier.from_start
      tangle.to_start = min(tangle.to_start, earlier.to_start)
      tangle.to_end = max(tangle.to_end, earlier.to_end)
      _ = tangles.pop()
    }

    tangles.push(tangle)
  }

  tangles
}

fn Region.from(self, reference: [Pass]) -> [Pass] { reference[@from_start..@from_end] }
fn Region.to(self, variety: [Pass]) -> [Pass] { variety[@to_start..@to_end] }
fn Region.is_empty(self) -> Bool { @from_start == @from_end and @to_start == @to_end }

// What's left before, between and after the parts, which go from left to right.
fn Region.without(self, parts: [Region]) -> List<Region> {
  var pieces = List<Region>(), rest = self
  for part in parts {
    before = Region { ..rest, from_end: part.from_start, to_end: part.to_start }
    if not before.is_empty() { pieces.push(before) }
    rest = Region { ..rest, from_start: part.from_end, to_start: part.to_end }
  }

  if not rest.is_empty() { pieces.push(rest) }
  pieces
}

// The same passes read from their other end, so that `B C-` becomes `C B-`.
fn turned(passes: [Pass]) -> List<Pass> {
  passes.reversed().map(pass => {
    Pass { ..pass, direction: if pass.direction is :forward { :backward } else { :forward } }
  })
}

fn count_passes(passes: [Pass]) -> Map<Segment, Int> {
  var counts = Map<Segment, Int>()
  for pass in passes { counts.increment(pass.segment) }
  counts
}

// A change that isn't an inversion.
fn Counts.replacement(self, position: Size, from: [Pass], to: [Pass]) -> Change {
  earned = from.map(pass => @taken_out(pass.segment)) + to.map(pass => @put_in(pass.segment))
  Change { position, kind: Word.all.filter(word => earned.has(word)), from, to }
}

fn Counts.taken_out(self, segment: Segment) -> Word {
  if @surplus(segment) < 0 { :deletion } else { :move }
}

fn Counts.put_in(self, segment: Segment) -> Word {
  if not @reference.has(segment) { return :insertion }
  if @surplus(segment) > 0 { :repeat } else { :move }
}

// How many more passes the variety has than the reference.
fn Counts.surplus(self, segment: Segment) -> Int {
  (@variety.get(segment) else 0) - (@reference.get(segment) else 0)
}
