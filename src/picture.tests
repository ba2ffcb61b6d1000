// These tests read the SVG as a person would, from its shapes and its text alone.
import ./samples { Lists }

data Area { left: Int, right: Int, top: Int, bottom: Int }
data Pane { name: Text, area: Area, points_left: Bool }

// One command of a strand's path.
data Piece { command: u8, from_x: Int, from_y: Int, to_x: Int, to_y: Int, numbers: List<Int> }
data Line { names: Text, width: Int, pieces: List<Piece> }

fn svg_of(text: Str) -> Text { draw(panel.parse(text), "Title").xml() }

fn after(text: Str, marker: Str) -> Str { text.cut_text(marker).1 else panic("no {marker}") }
fn between(text: Str, start: Str, end: Str) -> Str { after(text, start).cut_text(end).0 }
fn number(text: Str) -> Int { text.to_int() else panic("'{text}' isn't a number") }
fn attribute(text: Str, name: Str) -> Int { number(between(text, " {name}=\"", "\"")) }

fn groups(svg: Str, class: Str) -> List<Text> {
  svg.split_text("<g class=\"{class}")[1..].map(group => "{group.cut_text("</g>").0}")
}

fn panes(svg: Str) -> List<Pane> {
  groups(svg, "segment").map(group => {
    (left, top) = (attribute(group, "x"), attribute(group, "y"))
    (right, bottom) = (left + attribute(group, "width"), top + attribute(group, "height"))
    Pane {
      name: between(after(group, "<text"), ">", "<"),
      area: Area { left, right, top, bottom },
      points_left: between(group, "class=\"forward\" d=\"", "\"").contains(" l-"),
    }
  })
}

fn lines(svg: Str) -> List<Line> {
  groups(svg, "strand").map(group => Line {
    names: between(group, "<title>", ":"),
    width: attribute(after(group, "class=\"line\""), "stroke-width"),
    pieces: pieces(between(group, "class=\"line\" d=\"", "\"")),
  })
}

fn pieces(path: Str) -> List<Piece> {
  var found = List<Piece>(), x = 0, y = 0
  var spaced = "{path}"
  for letter in ["H", "V", "C", "A"] { spaced = spaced.replace(" {letter}", ";{letter}") }
  for text in spaced.split(';') {
    numbers = text[1..].words().map(word => number(word))
    (to_x, to_y) = match text[0] {
      'H' => (numbers[0], y)
      'V' => (x, numbers[0])
      else => (numbers[numbers.size - 2], numbers[numbers.size - 1])
    }

    if text[0] != 'M' {
      found.push(Piece { command: text[0], from_x: x, from_y: y, to_x, to_y, numbers })
    }

    x = to_x
    y = to_y
  }

  found
}

// The rectangle around the piece's paint. A curve is level where it faces a box, so its paint ends
// square there.
fn Piece.area(self, width: Int) -> Area {
  reach_x = if @command == 'V' { width / 2 } else { 0 }
  reach_y = if @command == 'V' { 0 } else { width / 2 }
  Area {
    left: min(@from_x, @to_x) - reach_x,
    right: max(@from_x, @to_x) + reach_x,
    top: min(@from_y, @to_y) - reach_y,
    bottom: max(@from_y, @to_y) + reach_y,
  }
}

fn Area.meets(self, other: Area) -> Bool {
  max(@left, other.left) < min(@right, other.right)
    and max(@top, other.top) < min(@bottom, other.bottom)
}

// Lists every box that the line touches, and expects that it goes right through each.
fn follow(line: Line, boxes: [Pane]) -> Text {
  var words = List<Text>()
  for piece in line.pieces {
    area = piece.area(line.width)
    travels_left = piece.to_x < piece.from_x
    met = boxes.filter(box => box.area.meets(area))
    for box in met.sorted_by(box => if travels_left { -box.area.left } else { box.area.left }) {
      expect piece.command == 'H' and area.left < box.area.left and box.area.right < area.right
      expect box.area.top < area.top and area.bottom < box.area.bottom
      words.push(if travels_left == box.points_left { box.name } else { "{box.name}-" })
    }
  }

  words.join(" ")
}

test "following a variety's strand gives back its list" (lists: Lists) {
  svg = svg_of(samples.file(lists))
  for index, words in lists {
    own = lines(svg).filter(line => line.names.split_text(", ").has("v{index}"))
    expect own.size == 1
    expect follow(own[0], panes(svg)) == samples.spell(words)
  }
}

test "there's one strand for each list, and it's thick only if it's shared" (
  lists: Lists,
  copies: u8,
) {
  doubled = (lists + lists.first_items(copies % 4))
  drawn = lines(svg_of(samples.file(doubled)))
  expect drawn.size == Set.of(lists.map(words => samples.spell(words))).size
  for line in drawn { expect (line.width > 8) == line.names.contains(",") }
}

test "a box is flipped exactly when most passes run backward" (lists: Lists) {
  for box in panes(svg_of(samples.file(lists))) {
    passes = lists.flat_map(words => words.filter(word => word.letter.name == box.name))
    expect box.points_left == (2 * passes.count(word => word.is_backward) > passes.size)
  }
}

// The pairs of straight pieces that lie the same way, and whose paint overlaps.
fn overlaps(drawn: [Line]) -> List<(Area, Area)> {
  var found = List<(Area, Area)>()
  for command in [u8('H'), 'V'] {
    areas = drawn.flat_map(line => {
      line.pieces.filter(piece => piece.command == command).map(piece => piece.area(line.width))
    })

    var in_reach = List<Area>()
    for area in areas.sorted_by(area => area.left) {
      in_reach.retain(other => area.left < other.right)
      for other in in_reach {
        if other.meets(area) { found.push((other, area)) }
      }

      in_reach.push(area)
    }
  }

  found
}

test "no strand runs along another, or along itself" (lists: Lists) {
  expect overlaps(lines(svg_of(samples.file(lists)))) == []
}

// Expects that each variety's strand gives back its line of the file, and runs along no strand.
fn expect_readable(file: Str) {
  svg = svg_of(file)
  (drawn, boxes) = (lines(svg), panes(svg))
  expect overlaps(drawn) == []

  read_back = drawn.flat_map(line => {
    list = follow(line, boxes)
    line.names.split_text(", ").map(name => "{name}: {list}")
  })

  expect read_back.sorted().join("\n") == file.lines().sorted().join("\n")
}

const crowded_panels = embed "../test/crowded/"

test "every strand can be followed through the saved crowded panels" {
  (_, file) = crowded_panels[each(0..crowded_panels.size)]
  expect_readable(file.utf8() else panic("a panel is text"))
}

test "keeping strands apart adds at most 5% to the size of a crowded map" {
  // The width and height of each map if strands may overlap.
  tightest = [(2902, 596), (3413, 646), (1884, 800), (21496, 1590), (80500, 3400)]
  at = each(0..tightest.size)
  svg = svg_of(crowded_panels[at].1.utf8() else panic("a panel is text"))
  expect 100 * attribute(svg, "width") <= 105 * tightest[at].0
  expect 100 * attribute(svg, "height") <= 105 * tightest[at].1
}

test "every strand can be followed through a crowded panel of related varieties" (seed: u64) {
  expect_readable(samples.family(seed))
}

data Spot { x: F64, y: F64 }

// An S-curve, with spots along its center line from left to right.
data Bend { area: Area, width: Int, spots: List<Spot> }

const spot_count = 25

fn Piece.bend(self, width: Int) -> Bend {
  controls = [@from_x, @from_y] + @numbers
  spots = List.filled_by(spot_count, at => {
    t = F64(at) / F64(spot_count - 1)
    weights = [(1.0 - t).powi(3), 3.0 * t * (1.0 - t).powi(2), 3.0 * t * t * (1.0 - t), t.powi(3)]
    blend = [0, 1].map(axis => [0, 1, 2, 3].sum(n => weights[n] * F64(controls[2 * n + axis])))
    Spot { x: blend[0], y: blend[1] }
  })

  Bend { area: @area(width), width, spots: spots.sorted_by(spot => spot.x) }
}

fn Bend.crosses(self, other: Bend) -> Bool {
  last = spot_count - 1
  (@spots[0].y < other.spots[0].y) != (@spots[last].y < other.spots[last].y)
}

fn Bend.touches(self, other: Bend) -> Bool {
  reach = F64(@width + other.width) / 2.0
  for at in 1..spot_count {
    if other.spots.any(spot => spot.distance(@spots[at - 1], @spots[at]) < reach) { return true }
  }

  false
}

// How far the spot is from the straight piece between two others.
fn Spot.distance(self, from: Spot, to: Spot) -> F64 {
  (dx, dy) = (to.x - from.x, to.y - from.y)
  along = (((@x - from.x) * dx + (@y - from.y) * dy) / (dx * dx + dy * dy)).clamp(0.0, 1.0)
  (from.x + along * dx - @x).hypot(from.y + along * dy - @y)
}

// The pairs of bends whose paint overlaps, although neither crosses the other.
fn pinches(drawn: [Line]) -> List<(Area, Area)> {
  bends = drawn.flat_map(line => {
    line.pieces.filter(piece => piece.command == 'C').map(piece => piece.bend(line.width))
  })

  var found = List<(Area, Area)>()
  for at, bend in bends {
    for other in bends[..at] {
      if bend.area.meets(other.area) and not bend.crosses(other) and bend.touches(other) {
        found.push((other.area, bend.area))
      }
    }
  }

  found
}

test "a thin strand stays clear of a very thick one that bends beside it" {
  file =
    samples.with_copies([(500, "A B C D"), (500, "A B C- D E"), (500, "C- E-"), (1, "A B C D E")])
  expect pinches(lines(svg_of(file))) == []
}

test "strands of any thickness only touch on a bend if they cross" (seed: u64) {
  file = samples.lopsided_family(seed)
  expect pinches(lines(svg_of(file))) == []
  expect_readable(file)
}

fn translation(tag: Str) -> List<Int> {
  between(tag, "translate(", ")").words().map(word => number(word))
}

test "everything is on the page" (lists: Lists) {
  svg = svg_of(samples.file(lists))
  (before_map, map) = (svg.cut_text("<g class=\"map\"").0, after(svg, "<g class=\"map\""))
  section = translation(before_map.split_text("<g ").last() else panic("the map is in a section"))
  shift = [section[0] + translation(map)[0], section[1] + translation(map)[1]]
  painted = lines(svg).flat_map(line => line.pieces.map(piece => piece.area(line.width)))
  for area in painted + panes(svg).map(box => box.area) {
    expect 0 < area.left + shift[0] and area.right + shift[0] < attribute(svg, "width")
    expect 0 < area.top + shift[1] and area.bottom + shift[1] < attribute(svg, "height")
  }
}

test "names can't add markup" {
  svg = svg_of("<b>&\"x\": </text><script> A")
  expect not svg.contains("<script") and not svg.contains("<b>")
  expect svg.contains("&lt;/text&gt;&lt;script&gt;")
}

test "a long list of names is cut short at the strand's tips, and given in full in the key" {
  svg = svg_of("Golden Promise: A\nMaris Otter: A\nMorex: A\nIgri: B\nBarke: B")
  expect svg.contains(">Golden Promise and 2 more<") and svg.contains(">Igri, Barke<")
  expect svg.contains(">Golden Promise, Maris Otter, Morex</text>")
}

test "the heading counts what's drawn, and the key explains only that" {
  plain = svg_of("x: A")
  expect plain.contains(">1 variety on 1 strand, through 1 segment<")
  expect Symbol.all.filter(symbol => plain.contains(symbol.meaning.first_bytes(15)))
    == [:strand, :segment]

  busy = svg_of("x: A B-\ny: A B-\nz: A B")
  expect busy.contains(">3 varieties on 2 strands, through 2 segments<")
  expect Symbol.all.all(symbol => busy.contains(symbol.meaning.first_bytes(15)))
}

const wheat: [u8] = embed "../examples/wheat.txt"
const wheat_map: [u8] = embed "../examples/wheat.svg"

// After a change to the look, draw it again with the README's command, and look at it.
test "the README's picture is what the program draws" {
  expect draw(panel.parse(wheat), "Twelve wheat varieties").xml().bytes == wheat_map
}
