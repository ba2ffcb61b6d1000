// Reads the SVG as a person would, from its shapes and its text alone. It ignores the tooltips,
// which a printed map doesn't have. Reading fails the test wherever the map is unclear.
import ./style

pub data Area { left: Int, right: Int, top: Int, bottom: Int }
pub data Pane { name: Text, area: Area, points_left: Bool }

// One command of a strand's path.
pub data Piece { command: u8, from_x: Int, from_y: Int, to_x: Int, to_y: Int, numbers: List<Int> }

// A strand. Its pieces go from its dot to its arrowhead, and `tips` has those two and their labels.
pub data Line {
  names: List<Text>,
  color: Text,
  width: Int,
  pieces: List<Piece>,
  tips: List<Area>,
  arrows: List<Arrow>,
}

// An arrowhead, or an open arrow.
pub data Arrow { area: Area, points_left: Bool }

pub fn after(text: Str, marker: Str) -> Str { text.cut_text(marker).1 else panic("no {marker}") }
pub fn between(text: Str, start: Str, end: Str) -> Str { after(text, start).cut_text(end).0 }
pub fn number(text: Str) -> Int { text.to_int() else panic("'{text}' isn't a number") }
pub fn attribute(text: Str, name: Str) -> Int { number(quoted(text, name)) }
fn quoted(text: Str, name: Str) -> Text { between(text, " {name}=\"", "\"") }
fn element(text: Str, class: Str) -> Text { between(text, " class=\"{class}\"", "/>") }

fn groups(svg: Str, class: Str) -> List<Text> {
  svg.split_text("<g class=\"{class}")[1..].map(group => "{group.cut_text("</g>").0}")
}

fn rectangle(tag: Str) -> Area {
  (left, top) = (attribute(tag, "x"), attribute(tag, "y"))
  Area { left, right: left + attribute(tag, "width"), top, bottom: top + attribute(tag, "height") }
}

// `tag` starts after "<text".
fn words_of(tag: Str) -> Str { between(tag, ">", "<") }

fn text_area(tag: Str) -> Area {
  width = style.text_width(words_of(tag), style.font_size)
  left = attribute(tag, "x") - if tag.cut('>').0.contains("anchor=\"end\"") { width } else { 0 }
  baseline = attribute(tag, "y")
  Area { left, right: left + width, top: baseline - 10, bottom: baseline + 3 }
}

pub fn panes(svg: Str) -> List<Pane> {
  groups(svg, "segment").map(group => {
    (area, label) = (rectangle(after(group, "<rect")), after(group, "<text"))
    forward = arrow(quoted(element(group, "forward"), "d"))
    expect area.holds(forward.area) and area.holds(text_area(label))
    expect not forward.area.meets(text_area(label))

    // The README says that a flipped box is dashed and amber.
    expect (quoted(group, "stroke-dasharray") != "none") == forward.points_left
    expect (quoted(group, "stroke") == style.flipped_ink) == forward.points_left
    Pane { name: words_of(label), area, points_left: forward.points_left }
  })
}

pub fn lines(svg: Str) -> List<Line> {
  found = groups(svg, "strand").map(group => read_line(group, svg))
  expect Set.of(found.map(line => copy line.color)).size == found.size
  found
}

fn read_line(group: Str, svg: Str) -> Line {
  stroke = element(group, "line")
  (color, drawn) = (quoted(stroke, "stroke"), pieces(quoted(stroke, "d")))
  (first, last) = (drawn[0], drawn[drawn.size - 1])
  expect quoted(group, "fill") == color

  // The dot is on the path's start. The arrowhead is on its end, and points on from there.
  (dot, head) = (rectangle(element(group, "start")), arrow(quoted(element(group, "end"), "d")))
  expect dot.has(first.from_x, first.from_y) and head.area.has(last.to_x, last.to_y)
  expect first.command == 'H' and last.command == 'H' and head.points_left == last.travels_left()

  // Both tips stand out from the line, and have the same label just beyond them.
  width = attribute(stroke, "stroke-width")
  expect dot.bottom - dot.top > width and head.area.bottom - head.area.top > width
  [_, a, b] = group.split_text("<text") else panic("a strand has two labels")
  expect words_of(a) == words_of(b)
  labels = [text_area(a), text_area(b)]
  expect labels.any(label => label.is_beyond(dot, not first.travels_left()))
  expect labels.any(label => label.is_beyond(head.area, last.travels_left()))

  expect_no_forks(group, drawn)
  expect_no_kinks(drawn)
  Line {
    names: full_names(words_of(a), color, svg),
    color,
    width,
    pieces: drawn,
    tips: [dot, head.area, labels[0], labels[1]],
    arrows: small_arrows(group, drawn, width),
  }
}

// The paths in a strand's group that are stroked, each with whether it's thinner than any strand.
fn strokes(group: Str) -> List<(Text, Bool)> {
  tags = group.split_text("<path")[1..].map(tag => tag.cut('>').0)
  tags.filter(tag => tag.contains(" stroke=")).map(tag => {
    (quoted(tag, "d"), quoted(tag, "stroke-width").to_float() is some(width) and width < 8.0)
  })
}

// The white casing and the bridges only go over the line again.
fn expect_no_forks(group: Str, drawn: [Piece]) {
  (known, levels) = (Set.of(drawn), drawn.filter(piece => piece.command == 'H'))
  for (path, _) in strokes(group).filter(((_, is_thin)) => not is_thin) {
    for piece in pieces(path).filter(piece => not known.has(piece)) {
      expect piece.from_y == piece.to_y and levels.any(level => level.area(0).holds(piece.area(0)))
    }
  }
}

// Each piece starts off the way that the one before it ends.
fn expect_no_kinks(drawn: [Piece]) {
  moving = drawn.filter(piece => piece.from_x != piece.to_x or piece.from_y != piece.to_y)
  for at in 1..moving.size {
    expect moving[at - 1].bearings().1 == moving[at].bearings().0
  }
}

// Each is on a level piece of the line, and points the way that the line goes there.
fn small_arrows(group: Str, drawn: [Piece], width: Int) -> List<Arrow> {
  [(path, _)] = strokes(group).filter(((_, is_thin)) => is_thin) else panic("a strand has arrows")
  found = path.split('M').list()[1..].map(part => arrow("M{part.trim()}"))
  levels = drawn.filter(piece => piece.command == 'H')
  for small in found {
    under = levels.filter(piece => piece.area(width).holds(small.area))
    expect under.map(piece => piece.travels_left()) == [small.points_left]
  }

  found
}

// A label such as "Morex and 2 more" is looked up in the key, by its strand's color.
fn full_names(label: Str, color: Str, svg: Str) -> List<Text> {
  (first, some(rest)) =
    label.cut_text(" and ") else return label.split_text(", ").map(name => "{name}")
  rows = after(svg, "<path d=\"M0 0 H46\" stroke=\"{color}\"").split_text("<g ")
  var listed = "{words_of(after(rows[0], "<text"))}"
  for row in rows[1..] {
    if not after(row, ">").starts_with("<text") { break }
    listed.add(" {words_of(after(row, "<text"))}")
  }

  names = listed.split_text(", ").map(name => "{name}")
  expect names[0] == first and rest == "{names.size - 1} more"
  names
}

// Two of its three corners are one above the other, and it points to the third.
fn arrow(path: Str) -> Arrow {
  [first, second] = pieces(path) else panic("an arrow has three corners")
  corners = [(first.from_x, first.from_y), (first.to_x, first.to_y), (second.to_x, second.to_y)]
  [top, point, bottom] = corners.sorted_by(corner => corner.1) else panic("there are three")
  expect top.0 == bottom.0 and point.0 != top.0
  Arrow {
    area: Area {
      left: min(top.0, point.0),
      right: max(top.0, point.0),
      top: top.1,
      bottom: bottom.1,
    },
    points_left: point.0 < top.0,
  }
}

// Fractions of a pixel are dropped.
pub fn pieces(path: Str) -> List<Piece> {
  var found = List<Piece>(), x = 0, y = 0
  var spaced = path.trim_suffix(" z").replace(" ", ",")
  for letter in ["H", "V", "C", "A", "h", "v", "l"] {
    spaced = spaced.replace(",{letter}", ";{letter}")
  }

  for text in spaced.split(';') {
    numbers = text[1..].split(',').map(word => number(word.cut('.').0))
    (to_x, to_y) = match text[0] {
      'H' => (numbers[0], y)
      'V' => (x, numbers[0])
      'h' => (x + numbers[0], y)
      'v' => (x, y + numbers[0])
      'l' => (x + numbers[0], y + numbers[1])
      else => (numbers[numbers.size - 2], numbers[numbers.size - 1])
    }

    if text[0] != 'M' {
      found.push(Piece { command: text[0], from_x: x, from_y: y, to_x, to_y, numbers })
    }

    x = to_x
    y = to_y
  }

  found
}

fn Piece.travels_left(self) -> Bool { @to_x < @from_x }

pub fn Line.never_goes_left(self) -> Bool { not @pieces.any(piece => piece.travels_left()) }
pub fn Line.turns_around(self) -> Bool { @pieces.any(piece => piece.command == 'A') }

// The center of a quarter circle. Its fifth number says whether it goes clockwise.
pub fn Piece.center(self) -> (Int, Int) {
  (dx, dy) = (@to_x - @from_x, @to_y - @from_y)
  expect @numbers[..4] == [dx.abs(), dy.abs(), 0, 0] and dx.abs() == dy.abs()
  if (@numbers[4] == 1) == (dx * dy > 0) { (@from_x, @to_y) } else { (@to_x, @from_y) }
}

type Bearing = (Int, Int)

// The signs of the changes in x and y, at its start and at its end.
fn Piece.bearings(self) -> (Bearing, Bearing) {
  (across, down) = ((@to_x - @from_x).sign(), (@to_y - @from_y).sign())
  match @command {
    'A' if @center() == (@from_x, @to_y) => ((across, 0), (0, down))
    'A' => ((0, down), (across, 0))
    'C' => (
      ((@numbers[0] - @from_x).sign(), (@numbers[1] - @from_y).sign()),
      ((@to_x - @numbers[2]).sign(), (@to_y - @numbers[3]).sign()),
    )
    else => ((across, down), (across, down))
  }
}

// The rectangle around the piece's paint. A curve is level where it faces a box, so its paint ends
// square there.
pub fn Piece.area(self, width: Int) -> Area {
  reach_x = if @command == 'V' { width / 2 } else { 0 }
  reach_y = if @command == 'V' { 0 } else { width / 2 }
  Area {
    left: min(@from_x, @to_x) - reach_x,
    right: max(@from_x, @to_x) + reach_x,
    top: min(@from_y, @to_y) - reach_y,
    bottom: max(@from_y, @to_y) + reach_y,
  }
}

pub fn Area.meets(self, other: Area) -> Bool {
  max(@left, other.left) < min(@right, other.right)
    and max(@top, other.top) < min(@bottom, other.bottom)
}

fn Area.has(self, x: Int, y: Int) -> Bool { @left <= x <= @right and @top <= y <= @bottom }

fn Area.holds(self, other: Area) -> Bool {
  @has(other.left, other.top) and @has(other.right, other.bottom)
}

// Whether it's level with the other, and at most 10 pixels to its left, or else to its right.
fn Area.is_beyond(self, other: Area, is_left: Bool) -> Bool {
  gap = if is_left { other.left - @right } else { @left - other.right }
  0 <= gap <= 10 and (@top + @bottom - other.top - other.bottom).abs() <= 4
}

// SmallPanel every box that the line touches, and expects that it goes right through each. It has
// one arrow there, or three if it travels left.
pub fn follow(line: Line, boxes: [Pane]) -> Text {
  var words = List<Text>()
  for piece in line.pieces {
    area = piece.area(line.width)
    travels_left = piece.travels_left()
    met = boxes.filter(box => box.area.meets(area))
    for box in met.sorted_by(box => if travels_left { -box.area.left } else { box.area.left }) {
      expect piece.command == 'H' and area.left < box.area.left and box.area.right < area.right
      expect box.area.top < area.top and area.bottom < box.area.bottom
      arrows = line.arrows.count(small => area.holds(small.area) and box.area.holds(small.area))
      expect arrows == if travels_left { 3 } else { 1 }
      words.push(if travels_left == box.points_left { box.name } else { "{box.name}-" })
    }
  }

  words.join(" ")
}
