// Reads the SVG as a person would, from its shapes and its text alone.

pub data Area { left: Int, right: Int, top: Int, bottom: Int }
pub data Pane { name: Text, area: Area, points_left: Bool }

// One command of a strand's path.
pub data Piece { command: u8, from_x: Int, from_y: Int, to_x: Int, to_y: Int, numbers: List<Int> }
pub data Line { names: Text, width: Int, pieces: List<Piece> }

pub fn after(text: Str, marker: Str) -> Str { text.cut_text(marker).1 else panic("no {marker}") }
pub fn between(text: Str, start: Str, end: Str) -> Str { after(text, start).cut_text(end).0 }
pub fn number(text: Str) -> Int { text.to_int() else panic("'{text}' isn't a number") }
pub fn attribute(text: Str, name: Str) -> Int { number(between(text, " {name}=\"", "\"")) }

fn groups(svg: Str, class: Str) -> List<Text> {
  svg.split_text("<g class=\"{class}")[1..].map(group => "{group.cut_text("</g>").0}")
}

pub fn panes(svg: Str) -> List<Pane> {
  groups(svg, "segment").map(group => {
    (left, top) = (attribute(group, "x"), attribute(group, "y"))
    (right, bottom) = (left + attribute(group, "width"), top + attribute(group, "height"))
    Pane {
      name: between(after(group, "<text"), ">", "<"),
      area: Area { left, right, top, bottom },
      points_left: between(group, "class=\"forward\" d=\"", "\"").contains(" l-"),
    }
  })
}

pub fn lines(svg: Str) -> List<Line> {
  groups(svg, "strand").map(group => Line {
    names: between(group, "<title>", ":"),
    width: attribute(after(group, "class=\"line\""), "stroke-width"),
    pieces: pieces(between(group, "class=\"line\" d=\"", "\"")),
  })
}

fn pieces(path: Str) -> List<Piece> {
  var found = List<Piece>(), x = 0, y = 0
  var spaced = "{path}"
  for letter in ["H", "V", "C", "A"] { spaced = spaced.replace(" {letter}", ";{letter}") }
  for text in spaced.split(';') {
    numbers = text[1..].words().map(word => number(word))
    (to_x, to_y) = match text[0] {
      'H' => (numbers[0], y)
      'V' => (x, numbers[0])
      else => (numbers[numbers.size - 2], numbers[numbers.size - 1])
    }

    if text[0] != 'M' {
      found.push(Piece { command: text[0], from_x: x, from_y: y, to_x, to_y, numbers })
    }

    x = to_x
    y = to_y
  }

  found
}

// The rectangle around the piece's paint. A curve is level where it faces a box, so its paint ends
// square there.
pub fn Piece.area(self, width: Int) -> Area {
  reach_x = if @command == 'V' { width / 2 } else { 0 }
  reach_y = if @command == 'V' { 0 } else { width / 2 }
  Area {
    left: min(@from_x, @to_x) - reach_x,
    right: max(@from_x, @to_x) + reach_x,
    top: min(@from_y, @to_y) - reach_y,
    bottom: max(@from_y, @to_y) + reach_y,
  }
}

pub fn Area.meets(self, other: Area) -> Bool {
  max(@left, other.left) < min(@right, other.right)
    and max(@top, other.top) < min(@bottom, other.bottom)
}

// Lists every box that the line touches, and expects that it goes right through each.
pub fn follow(line: Line, boxes: [Pane]) -> Text {
  var words = List<Text>()
  for piece in line.pieces {
    area = piece.area(line.width)
    travels_left = piece.to_x < piece.from_x
    met = boxes.filter(box => box.area.meets(area))
    for box in met.sorted_by(box => if travels_left { -box.area.left } else { box.area.left }) {
      expect piece.command == 'H' and area.left < box.area.left and box.area.right < area.right
      expect box.area.top < area.top and area.bottom < box.area.bottom
      words.push(if travels_left == box.points_left { box.name } else { "{box.name}-" })
    }
  }

  words.join(" ")
}
