// Spreads the plan out from left to right, and traces each strand's center line in pixels.
//
// A gap between two columns has five zones, which keep unlike things from running into each other:
//
//     column | turnarounds | labels | bends | labels | turnarounds | column
import ./plan { Plan }
import ./routes { Run }
import ./strands { Heading }
import ./lanes

const box_clearance = 8   // Between a box and the nearest turnaround or tip.
const turn_clearance = 6  // Keeps a strand's dot or arrowhead off the outermost turnaround.
const min_bend_width = 20
const lead_out = 2  // A strand is this far out of a box before it starts to turn.
const max_radius = 36

pub data Point { x: Int, y: Int }

pub type Step =
  | bend(from: Point, to: Point)  // An S-curve from one height to another.
  | turn(Turn)

// A turnaround, whose upright part is at `x`. The strand arrives at `from` with this heading.
pub data Turn { x: Int, from: Int, to: Int, radius: Int, heading: Heading }

// Where a strand is, and which way it's going there.
pub data Mark { at: Point, heading: Heading }

// `marks` are the places along the way that get an arrow.
pub data Outline { start: Mark, steps: List<Step>, end: Mark, marks: List<Mark> }

pub data Column { left: Int, right: Int }

// `outlines` matches the plan's tracks. Everything lies between 0 and `width`.
pub data Geometry { width: Int, columns: List<Column>, outlines: List<Outline> }

// One side of a column, with the zones for turnarounds and labels that lie beside it.
type Fringe { x: Int = 0, turn_width: Int = box_clearance, label_width: Int = 0 }

// The fringes are numbered from left to right, two to a column.
fn exit_fringe(run: Run) -> Int {
  if run.heading() is :right { 2 * run.to - 1 } else { 2 * run.to }
}

fn entry_fringe(run: Run) -> Int {
  exit_fringe(Run { from: run.to, to: run.from, through: none })
}

// The x of a point that's this far out from a fringe's column, for a strand that leaves the column
// with this heading.
fn Fringe.out(self, heading: Heading, distance: Int) -> Int { @x + heading.sign * distance }

fn Fringe.width(self) -> Int { @turn_width + @label_width }

// `column_widths` is by column, and `label_widths` is the room to leave at both tips of each track.
pub fn spread(made: Plan, column_widths: [Int], label_widths: [Int]) -> Geometry {
  var fringes = List.filled(2 * made.column_count, Fringe {})
  fits = nest_turns(made, edit fringes)
  for index, track in made.tracks {
    for tip in [entry_fringe(track.runs[0]), exit_fringe(track.runs[track.runs.size - 1])] {
      fringes[tip].label_width = max(fringes[tip].label_width, label_widths[index])
    }
  }

  bends = find_bends(made)
  var x = 0, columns = List<Column>()
  for column, width in column_widths {
    if column > 0 {
      x += bends.get(column).map(found => found.width()) else min_bend_width
    }

    left = x + fringes[2 * column].width()
    columns.push(Column { left, right: left + width })
    fringes[2 * column].x = left
    fringes[2 * column + 1].x = left + width
    x = left + width + fringes[2 * column + 1].width()
  }

  outlines = List.filled_by(made.tracks.size, index => {
    outline(made.tracks[index].runs, made.heights.levels[index], fits[index], fringes, bends)
  })

  Geometry { width: x, columns, outlines }
}

// The bends in one gap: the greatest change in height, the widest strand, and the range of their
// middles.
type Bends { rise: Int, widest: Int, highest: Int, lowest: Int }

// It rounds the same way on both sides of 0, so that two neighbors' middles keep their distance.
fn halfway(a: Int, b: Int) -> Int { (a + b).floor_div(2) }

// The width of each bend, which keeps the steepest one gentle, and a thick one from creasing. In a
// tall gap it grows until the whole stagger is at most half of it. Cutting the stagger short
// instead would let neighbors pinch together.
fn Bends.length(self) -> Int {
  claim result > 0 and result * result > (@lowest - @highest) * @rise

  gentle = min_bend_width + @rise + @widest / 2
  max(gentle, ((@lowest - @highest) * @rise).isqrt() + 1)
}

// Strands that bend side by side would pinch together on the slope. So, like runners on a track,
// the ones on the outside of the curve start later. This is the delay for a middle that far
// outside.
fn Bends.stagger(self, distance: Int) -> Int {
  claim if @rise >= 0 and 0 <= distance <= @lowest - @highest { 0 <= 2 * result <= @length() }

  distance * @rise / (2 * @length())
}

fn Bends.width(self) -> Int { @length() + @stagger(@lowest - @highest) }

// The two ends of the bend between these heights, in a zone that starts at `x`.
fn Bends.place(self, x: Int, left_y: Int, right_y: Int) -> (Point, Point) {
  require @rise >= 0 and @widest >= 0
  require @highest <= halfway(left_y, right_y) <= @lowest

  // Every bend stays in the zone, and spans its middle third. So a strand has left its lane well
  // before any other arrives at that height, and their level parts can't meet.
  claim x <= result.0.x <= x + @width() / 3
  claim x + @width() - @width() / 3 <= result.1.x <= x + @width()

  middle = halfway(left_y, right_y)
  start = x + @stagger(if left_y < right_y { @lowest - middle } else { middle - @highest })
  (Point { x: start, y: left_y }, Point { x: start + @length(), y: right_y })
}

// By gap. A gap in which every strand is level is left out.
fn find_bends(made: Plan) -> Map<Int, Bends> {
  var found = Map<Int, Bends>()
  for index, track in made.tracks {
    levels = made.heights.levels[index]
    for at in 1..track.runs.size {
      (run, rise) = (track.runs[at], (levels[at] - levels[at - 1]).abs())
      if rise == 0 or run.heading() != track.runs[at - 1].heading() { continue }
      middle = halfway(levels[at - 1], levels[at])
      first = Bends { rise, widest: track.width, highest: middle, lowest: middle }
      edit bends = found.get_or_insert(run.from, first)
      bends.rise = max(bends.rise, rise)
      bends.widest = max(bends.widest, track.width)
      bends.highest = min(bends.highest, middle)
      bends.lowest = max(bends.lowest, middle)
    }
  }

  found
}

// The turnaround that leads into a track's run.
type TurnRequest { track: Int, run: Int, width: Size, top: Int, bottom: Int }

// How far from its column a turnaround's upright is, and how round its corners are.
type Fit { reach: Int = 0, radius: Int = 0 }

// How far from the column its corners begin.
fn Fit.lead(self) -> Int { @reach - @radius }

// Returns the fit of the turnaround into each run of each track, if it has one, and widens the
// fringes to hold them. Turnarounds that overlap are nested, the shortest inside.
fn nest_turns(made: Plan, edit fringes: [Fringe]) -> List<List<Fit>> {
  var requests = List.filled(fringes.size, List<TurnRequest>())
  for index, track in made.tracks {
    for at in 1..track.runs.size {
      if track.runs[at].heading() == track.runs[at - 1].heading() { continue }
      (from, to) = (made.heights.levels[index][at - 1], made.heights.levels[index][at])
      request = TurnRequest {
        track: index,
        run: at,
        width: track.width,
        top: min(from, to),
        bottom: max(from, to),
      }

      requests[entry_fringe(track.runs[at])].push(request)
    }
  }

  var fits = made.tracks.map(track => List.filled(track.runs.size, Fit {}))
  for fringe, turns in requests {
    for cluster in overlapping(turns) {
      inside_out = cluster.sorted_by(turn => turn.bottom - turn.top)
      (nested, width) = nest(inside_out)
      for at, turn in inside_out { fits[turn.track][turn.run] = nested[at] }
      fringes[fringe].turn_width = max(fringes[fringe].turn_width, width + turn_clearance)
    }
  }

  fits
}

// Fits each turnaround around those before it, and returns the width that they take up.
fn nest(turns: [TurnRequest]) -> (List<Fit>, Int) {
  claim result.0.size == turns.size

  // None touches the boxes, or reaches past the width.
  claim every at, fit in result.0 {
    0 < fit.lead()
      and turns[at].width / 2 < fit.reach
      and fit.reach + turns[at].width / 2 < result.1
  }

  // Their uprights are apart. An outer one doesn't start to turn before an inner one, which would
  // cut across that one's corner.
  claim every outer, fit in result.0 {
    every inner, other in result.0[..outer] {
      other.reach + turns[inner].width / 2 < fit.reach - turns[outer].width / 2
        and other.lead() <= fit.lead()
    }
  }

  var fits = List<Fit>(), used = box_clearance, lead = lead_out
  for turn in turns {
    reach = used + turn.width / 2
    fit = Fit { reach, radius: min(min(reach - lead, max_radius), (turn.bottom - turn.top) / 2) }
    fits.push(fit)
    used += turn.width + lanes.lane_gap
    lead = fit.lead()
  }

  (fits, used)
}

// Splits the turnarounds wherever there's a height that none of them spans.
fn overlapping(turns: [TurnRequest]) -> List<List<TurnRequest>> {
  var clusters = List<List<TurnRequest>>(), bottom = Int.min_value()
  for turn in turns.sorted_by(turn => turn.top) {
    if turn.top > bottom { clusters.push([]) }
    clusters[clusters.size - 1].push(turn)
    bottom = max(bottom, turn.bottom)
  }

  clusters
}

fn outline(
  runs: [Run],
  levels: [Int],
  fits: [Fit],
  fringes: [Fringe],
  bends: Map<Int, Bends>,
) -> Outline {
  var steps = List<Step>(), marks = List<Mark>()
  for at, run in runs {
    (heading, y) = (run.heading(), levels[at])
    entry = fringes[entry_fringe(run)]
    center = (entry.x + fringes[exit_fringe(run)].x) / 2
    marks.append(arrows(Mark { at: Point { x: center, y }, heading }, run.is_reversed_pass()))

    if at == 0 { continue }

    exit = fringes[exit_fringe(runs[at - 1])]
    from = levels[at - 1]
    if runs[at - 1].heading() != heading {
      Fit { reach, radius } = fits[at]
      x = exit.out(heading.opposite, reach)
      steps.push(:turn(Turn { x, from, to: y, radius, heading: heading.opposite }))
    } else if from != y {
      before = fringes[2 * run.from - 1]
      zone = before.out(:right, before.width())
      if heading is :right {
        (left, right) = bends[run.from].place(zone, from, y)
        steps.push(:bend(left, right))
      } else {
        (left, right) = bends[run.from].place(zone, y, from)
        steps.push(:bend(right, left))
      }
    }
  }

  (first, last) = (runs[0], runs[runs.size - 1])
  (entry, exit) = (fringes[entry_fringe(first)], fringes[exit_fringe(last)])
  start = Point { x: entry.out(first.heading().opposite, entry.turn_width), y: levels[0] }
  end = Point { x: exit.out(last.heading(), exit.turn_width), y: levels[runs.size - 1] }
  Outline {
    start: Mark { at: start, heading: first.heading() },
    steps,
    end: Mark { at: end, heading: last.heading() },
    marks,
  }
}

// A reversed pass gets three arrows, so that it can be told from a repeat at a glance.
fn arrows(center: Mark, is_reversed: Bool) -> List<Mark> {
  if not is_reversed { return [center] }
  [-7, 0, 7].map(shift => Mark { ..center, at: Point { x: center.at.x + shift, y: center.at.y } })
}

pub fn Outline.turns(self) -> List<Turn> {
  @steps.filter_map(step => if step is :turn(turn) { turn } else { none })
}

// The outline in SVG's notation for paths.
pub fn Outline.path(self) -> Text {
  var path = "M{@start.at.x} {@start.at.y}"
  for step in @steps { path.add(" H{step.start().at.x} {step.path()}") }
  path + " H{@end.at.x}"
}

pub fn Step.start(self) -> Mark {
  match self {
    :bend(from, to) => Mark { at: from, heading: if from.x < to.x { :right } else { :left } }
    :turn(turn) => Mark { at: Point { x: turn.corner_x(), y: turn.from }, heading: turn.heading }
  }
}

// The part of a path that goes on from the step's start.
pub fn Step.path(self) -> Text {
  match self {
    :bend(from, to) => {
      pull = (to.x - from.x) * 9 / 20
      "C{from.x + pull} {from.y} {to.x - pull} {to.y} {to.x} {to.y}"
    }
    :turn(turn) => turn.arcs()
  }
}

// Where the turnaround leaves one lane and joins the other.
fn Turn.corner_x(self) -> Int { @x - @heading.sign * @radius }

// The two corners and the upright between them, in SVG's notation for paths.
fn Turn.arcs(self) -> Text {
  down = (@to - @from).sign()
  arc = "A{@radius} {@radius} 0 0 {if down == @heading.sign { 1 } else { 0 }}"
  "{arc} {@x} {@from + down * @radius} V{@to - down * @radius} {arc} {@corner_x()} {@to}"
}
