// Threads a strand through the columns. A route only says where the strand goes from left to right,
// and not at what height. Gap n is just left of column n, so column n lies between gaps n and
// n + 1.
import ./panel { Direction, Pass, Segment }
import ./strands { Heading }

// A level stretch of a strand, from one gap to another. It either runs through a segment, or is a
// detour past every segment in the columns that it crosses.
pub data Run { from: Int, to: Int, through: Segment? }

pub fn Run.heading(self) -> Heading {
  if @from < @to { :right } else { :left }
}

pub fn Run.is_reversed_pass(self) -> Bool { @through is not none and @heading() is :left }

pub fn Run.columns(self) -> Span {
  // It has exactly the columns that lie between the run's two ends. The claims on lanes rely on it.
  claim every column: Int {
    (result.start <= column < result.end) == ((@from <= column) != (@to <= column))
  }

  Span { start: min(@from, @to), end: max(@from, @to) }
}

// The columns from `start` up to `end`, which is left out.
pub data Span { start: Int, end: Int }

// A strand turns around wherever a run has the opposite heading from the one before it.
pub fn thread(passes: [Pass], columns: [Int], is_flipped: [Bool]) -> List<Run> {
  claim reads_as(result, passes, columns, is_flipped)

  // It only goes left if a segment or its column makes it.
  claim if strands.is_plain(passes, is_flipped) and are_left_to_right(passes, columns) {
    never_goes_left(result)
  }

  var runs = List<Run>()
  for at, pass in passes {
    invariant if strands.is_plain(passes, is_flipped) and are_left_to_right(passes, columns) {
      never_goes_left(runs)
        and if runs.last() is some(last) {
          at > 0 and last.to == columns[passes[at - 1].segment] + 1
        }
    }

    column = columns[pass.segment]
    (from, to) = match strands.heading(pass, is_flipped) {
      :right => (column, column + 1)
      :left => (column + 1, column)
    }

    if runs.last() is some(last) and last.to != from {
      runs.push(Run { from: last.to, to: from, through: none })
    }

    runs.push(Run { from, to, through: pass.segment })
  }

  runs
}

// Whether following the route gives back the passes: their segments, directions and repeats. It has
// to be unbroken, and to cross each of its segments in that segment's own column.
pub spec fn reads_as(runs: [Run], passes: [Pass], columns: [Int], is_flipped: [Bool]) -> Bool {
  runs.filter_map(run => reading(run, is_flipped)) == passes
    and (every at in 1..runs.size { runs[at - 1].to == runs[at].from })
    and every run in runs { is_in_place(run, columns) }
}

// What a reader makes of a run. The arrow on a segment points right, or left if it's flipped, and a
// strand that travels with the arrow reads the segment forward.
spec fn reading(run: Run, is_flipped: [Bool]) -> Pass? {
  segment = try run.through
  arrow_points_left = try is_flipped.get(segment)
  travels_left = run.to < run.from
  direction: Direction = if travels_left == arrow_points_left { :forward } else { :backward }
  Pass { segment, direction }
}

pub spec fn is_in_place(run: Run, columns: [Int]) -> Bool {
  segment = run.through else return run.from != run.to
  columns.get(segment) is some(column)
    and min(run.from, run.to) == column
    and max(run.from, run.to) == column + 1
}

pub spec fn never_goes_left(runs: [Run]) -> Bool {
  every run in runs { run.from < run.to }
}

pub spec fn are_left_to_right(passes: [Pass], columns: [Int]) -> Bool {
  (every pass in passes { pass.segment < columns.size }) and every at in 1..passes.size {
    columns[passes[at - 1].segment] < columns[passes[at].segment]
  }
}
