// Gives every run of every strand a lane of its own, and every segment a box around its lanes. The
// result is in pixels, with y growing downward from an arbitrary origin.
//
// Each strand has a home height, which it keeps to where it can. Lanes are grouped into blocks, and
// each block is piled above or below those that are already in its columns, so none can overlap.
part lane_proofs

import ./panel { Segment }
import ./routes { Run, Span }
import ./strands { Heading }

pub const lane_gap = 6
pub const box_header = 20  // The room for a segment's name, above its lanes.
const box_footer = 4
const box_margin = 8

pub type Side = above | below

// A strand to be placed. Its turnarounds go on its `side` of the segments.
pub data Track { runs: List<Run>, width: Size, side: Side }

pub data Extent { top: Int, bottom: Int }

// `levels` has the center line of each run of each track, and `boxes` has each segment's box.
pub data Heights { levels: List<List<Int>>, boxes: List<Extent> }

type Lane {
  track: Int,
  run: Int,
  is_returning: Bool,  // It heads against the track's overall heading.
  round: Int = 0,      // How many earlier lanes the track has in this block.
  is_home: Bool,
}

// The lanes through one segment, or detours that go the same way around the same columns.
type Block { span: Span, through: Segment? = none, lanes: List<Lane> = [] }

// A detour is part of a loop if it leads to or from a repeat or a reversal. Otherwise it's a skip.
type Detours { block: Block, is_loop: Bool }

// The busiest box in a column.
type Spine { middle: Int, traffic: Int }

fn Spine.side_for(self, height: Int) -> Side {
  if height < @middle { :above } else { :below }
}

// The tracks are given from top to bottom, and `columns` has each segment's column.
pub fn stack(tracks: [Track], columns: [Int], column_count: Size) -> Heights {
  proved require are_in_place(tracks, columns)
  claim lanes_are_apart(tracks, result.levels)
  claim lanes_only_meet_their_boxes(tracks, columns, result)
  claim boxes_are_apart(columns, result.boxes)

  var pile = Pile.new(tracks, column_count)
  var boxes = List<Extent?>.filled(columns.size, none)

  // The busiest segment in a column goes first, and the others keep to their side of its middle.
  var spine = Map<Int, Spine>()
  blocks = segment_blocks(tracks, columns)
  segments = List.filled_by(blocks.size, at => at)
  busiest_first = segments.sorted_by(at => -pile.traffic(blocks[at]))
  for placed, segment in busiest_first {
    invariant identical(pile.tracks, tracks) and pile.is_sound() and pile.suits(columns, boxes)
    invariant every later in placed..busiest_first.size { boxes[busiest_first[later]] is none }

    block = blocks[segment]
    middle = pile.middle(block)
    busiest = spine.get_or_insert(columns[segment], Spine { middle, traffic: pile.traffic(block) })
    side = busiest.side_for(middle)
    room = pile.add(block, side, box_margin + box_header, box_footer + box_margin)
    boxes[segment] = Extent { top: room.top + box_margin, bottom: room.bottom - box_margin }
  }

  placed_boxes = boxes.map(box => box else panic("every segment has a box"))

  // Short detours go first, so that they nest inside the long ones.
  detours = detour_blocks(tracks, blocks)
  for group in detours.sorted_by(it => (it.block.span.end - it.block.span.start, it.is_loop)) {
    invariant identical(pile.tracks, tracks) and pile.is_sound() and pile.suits(columns, boxes)

    sides = pile.choose_sides(group, spine[group.block.span.start])
    for side in Side.all {
      var block = Block { span: group.block.span }
      for at, lane in group.block.lanes {
        invariant block.span == group.block.span
          and block.through is none
          and block.is_true_to(tracks)

        if sides[at] == side { block.lanes.push(lane) }
      }

      if block.lanes.is_empty() { continue }

      // Each round is inside the one before it, so a many-fold repeat is a spiral.
      block.lanes.sort_by(
        lane => (if side is :above { lane.round } else { -lane.round }, lane.rank())
      )
      _ = pile.add(block, side, 0, 0)
    }
  }

  levels = pile.levels.map(track => track.map(level => level else panic("every run has a lane")))
  Heights { levels, boxes: placed_boxes }
}

// The least white space between two things that mustn't touch.
const clearance = 6

// Whether any two runs that cross one column are clear of each other, even runs of one track.
pub spec fn lanes_are_apart(tracks: [Track], levels: [List<Int>]) -> Bool {
  has_each_run(tracks, levels) and every t, track in tracks {
    every r, run in track.runs {
      every u, other_track in tracks {
        every s, other in other_track.runs {
          if (t != u or r != s) and share_a_column(run.columns(), other.columns()) {
            (levels[t][r] - levels[u][s]).abs()
              >= track.width / 2 + clearance + other_track.width / 2
          }
        }
      }
    }
  }
}

// Whether each run is wholly inside the box that it goes through, below the segment's name, and is
// clear of every other box in the columns that it crosses.
pub spec fn lanes_only_meet_their_boxes(tracks: [Track], columns: [Int], heights: Heights) -> Bool {
  has_each_run(tracks, heights.levels)
    and heights.boxes.size == columns.size
    and every t, track in tracks {
      every r, run in track.runs {
        every segment, box in heights.boxes {
          if run.columns().start <= columns[segment] < run.columns().end {
            suits_box(track, heights.levels[t][r], box, run.through == segment)
          }
        }
      }
    }
}

spec fn suits_box(track: Track, level: Int, box: Extent, goes_through: Bool) -> Bool {
  (top, bottom) = (level - track.width / 2, level + track.width / 2)
  if goes_through {
    box.top + box_header < top and bottom < box.bottom
  } else {
    bottom + clearance <= box.top or box.bottom + clearance <= top
  }
}

pub spec fn boxes_are_apart(columns: [Int], boxes: [Extent]) -> Bool {
  boxes.size == columns.size and every a, box in boxes {
    every b, other in boxes {
      if a != b and columns[a] == columns[b] {
        box.bottom + clearance <= other.top or other.bottom + clearance <= box.top
      }
    }
  }
}

spec fn has_each_run<T: Exact>(tracks: [Track], levels: [List<T>]) -> Bool {
  levels.size == tracks.size and every t, track in tracks { levels[t].size == track.runs.size }
}

spec fn share_a_column(a: Span, b: Span) -> Bool { max(a.start, b.start) < min(a.end, b.end) }

pub spec fn are_in_place(tracks: [Track], columns: [Int]) -> Bool {
  every track in tracks {
    every run in track.runs { routes.is_in_place(run, columns) }
  }
}

fn Track.heading(self) -> Heading {
  if @runs[0].from <= @runs[@runs.size - 1].to { :right } else { :left }
}

// A track's lanes have to be added one after another.
fn Block.add(edit self, take lane: Lane) {
  if @lanes.last() is some(last) and last.track == lane.track { lane.round = last.round + 1 }
  @lanes.push(lane)
}

// Strands that turn around together swap their order, as the edges of a folded ribbon do.
fn Lane.rank(self) -> Int {
  if @is_returning { -@track } else { @track }
}

// A track's first pass in its overall heading is at home. Its repeats and reversals run along the
// edge of the box, next to the detours that lead to them.
fn segment_blocks(tracks: [Track], columns: [Int]) -> List<Block> {
  proved require are_in_place(tracks, columns)
  claim are_by_segment(result, tracks, columns)

  var blocks = List.filled_by(columns.size, segment => {
    Block { span: Span { start: columns[segment], end: columns[segment] + 1 }, through: segment }
  })

  for index, track in tracks {
    invariant are_by_segment(blocks, tracks, columns)

    var visited = Set<Segment>()
    for at, run in track.runs {
      segment = run.through else continue
      is_returning = run.heading() != track.heading()
      is_home = not is_returning and not visited.has(segment)
      if is_home { visited.add(segment) }
      blocks[segment].add(Lane { track: index, run: at, is_returning, is_home })
    }
  }

  for edit block in blocks {
    block.lanes.sort_by(lane => match tracks[lane.track].side {
      _ if lane.is_home => (0, 0, lane.track)
      :above => (-1, -lane.round, lane.rank())
      :below => (1, lane.round, lane.rank())
    })
  }

  blocks
}

fn detour_blocks(tracks: [Track], by_segment: [Block]) -> List<Detours> {
  claim every group in result {
    group.block.through is none and group.block.is_true_to(tracks)
  }

  var is_home = tracks.map(track => List.filled(track.runs.size, false))
  for block in by_segment {
    for lane in block.lanes { is_home[lane.track][lane.run] = lane.is_home }
  }

  var groups = Map<(Span, Bool), Detours>()
  for index, track in tracks {
    invariant every key, group in groups {
      group.block.span == key.0 and group.block.through is none and group.block.is_true_to(tracks)
    }

    for at, run in track.runs {
      if run.through is not none { continue }
      span = run.columns()
      is_returning = run.heading() != track.heading()
      is_loop = is_returning or not is_home[index][at - 1] or not is_home[index][at + 1]
      edit group = groups.get_or_insert((span, is_loop), Detours { block: Block { span }, is_loop })
      group.block.add(Lane { track: index, run: at, is_returning, is_home: not is_loop })
    }
  }

  groups.values()
}

// A side for each lane. Loops keep to their tracks' sides. Strands that share a deletion go round
// it together, but if most skip a segment then it's an insertion, and they part to let it through.
fn Pile.choose_sides(self, group: Detours, missed: Spine) -> List<Side> {
  lanes = group.block.lanes
  if group.is_loop {
    lanes.map(lane => @tracks[lane.track].side)
  } else if @traffic(group.block) > missed.traffic {
    lanes.map(lane => missed.side_for(@places[lane.track]))
  } else {
    List.filled(lanes.size, missed.side_for(@middle(group.block)))
  }
}

type Pile {
  tracks: [Track],
  homes: List<Int>,
  places: List<Int>,     // The homes if all lanes were `lane_gap` apart. Sides are chosen by these.
  taken: List<Extent?>,  // The heights that are in use in each column.
  levels: List<List<Int?>>,
}

fn Pile.new(tracks: [Track], column_count: Size) -> Pile {
  claim identical(result.tracks, tracks) and result.is_sound()

  widths = tracks.map(track => track.width)
  Pile {
    homes: centers(widths.map(width => lane_height(width))),
    places: centers(widths.map(width => width + lane_gap)),
    tracks,
    taken: List<Extent?>.filled(column_count, none),
    levels: tracks.map(track => List<Int?>.filled(track.runs.size, none)),
  }
}

// Even with their bends staggered, neighbors' center lines come up to a ninth closer on a slope. So
// the space around a thick strand grows with its width.
fn lane_height(width: Int) -> Int { width + max(lane_gap, width / 6) }

// The center lines of lanes of these heights, side by side from 0 down.
fn centers(heights: [Int]) -> List<Int> {
  claim result.size == heights.size
  claim every at, center in result { center == heights[..at].sum() + heights[at] / 2 }

  var found = List<Int>(), top = 0
  for height in heights {
    found.push(top + height / 2)
    top += height
  }

  found
}

// How busy the block is, with thick strands counting for more.
fn Pile.traffic(self, block: Block) -> Int {
  block.lanes.sum(lane => @tracks[lane.track].width + lane_gap)
}

fn Pile.middle(self, block: Block) -> Int {
  block.lanes.sum(lane => @places[lane.track]) / block.lanes.size
}

// Puts the block as near home as it can be on that side of the pile, with some room above and below
// its lanes, and returns all that it takes up.
fn Pile.add(edit self, block: Block, side: Side, room_above: Size, room_below: Size) -> Extent {
  proved require @is_sound() and block.is_true_to(@tracks)
  claim identical(@tracks, old @tracks) and @is_sound()
  claim is_reserved(result, block.span, old @taken, @taken)
  claim result.top + room_above + room_below <= result.bottom
  claim only_adds(
    @tracks,
    block,
    old @levels,
    @levels,
    result.top + room_above,
    result.bottom - room_below,
  )

  heights = block.lanes.map(lane => lane_height(@tracks[lane.track].width))
  offsets = centers(heights).map(center => room_above + center)
  wished = @straightest_top(block, offsets)
  prove heights.sum() >= 0
  room = reserve(edit @taken, block.span, side, wished, room_above + heights.sum() + room_below)
  prove are_within(@tracks, @levels, @taken)
  prove is_free(@tracks, @levels, block.span, room.top, room.bottom)
  for at, lane in block.lanes {
    invariant has_each_run(@tracks, @levels)
    invariant are_within(@tracks, @levels, @taken)
    invariant are_apart(@tracks, @levels)
    invariant only_adds(
      @tracks,
      block,
      old @levels,
      @levels,
      room.top + room_above,
      room.bottom - room_below,
    )
    invariant is_free(
      @tracks,
      @levels,
      block.span,
      room.top + room_above + heights[..at].sum(),
      room.bottom,
    )

    prove 0 <= heights[..at].sum()
    prove heights[..at + 1].sum() == heights[..at].sum() + heights[at]
    prove heights[..at + 1].sum() <= heights.sum()
    @levels[lane.track][lane.run] = room.top + offsets[at]
  }

  room
}

// Takes room in the span's columns, with its top as near to `wished` as it can be on that side of
// what's taken already.
fn reserve(edit taken: [Extent?], span: Span, side: Side, wished: Int, height: Size) -> Extent {
  claim result.bottom == result.top + height
  claim is_reserved(result, span, old taken, taken)

  var top = wished
  for column in span.start..span.end {
    invariant every done in span.start..column {
      if taken[done] is some(used) {
        if side is :above { top + height <= used.top } else { used.bottom <= top }
      }
    }

    used = taken[column] else continue
    top = if side is :above { min(top, used.top - height) } else { max(top, used.bottom) }
  }

  room = Extent { top, bottom: top + height }
  for edit used in taken[span.start..span.end] {
    before = used else room
    used = Extent { top: min(before.top, room.top), bottom: max(before.bottom, room.bottom) }
  }

  room
}

// The top that bends the block's strands least. It's the median of those that would put each at
// home, with thick strands counting for more.
fn Pile.straightest_top(self, block: Block, offsets: [Int]) -> Int {
  has_home = block.lanes.any(lane => lane.is_home)
  var wishes = List<Wish>()
  for at, lane in block.lanes {
    if lane.is_home or not has_home {
      wishes.push(Wish { top: @homes[lane.track] - offsets[at], weight: @tracks[lane.track].width })
    }
  }

  var remaining = wishes.sum(wish => wish.weight) / 2
  for wish in wishes.sorted_by(wish => wish.top) {
    remaining -= wish.weight
    if remaining < 0 { return wish.top }
  }

  panic("a block has a lane")
}

type Wish { top: Int, weight: Int }
