import random
import ./samples { Letter, SmallPanel, segment_of }

// Parses the text, and writes it out again in a standard form.
fn tidied(text: [u8]) -> Text {
  panel = parse(text)
  names = panel.segment_names
  panel.varieties.map(variety => "{variety.name}: {spell(variety.passes, names)}").join("; ")
}

test "segments are numbered as they first appear" {
  panel = parse("x: B A-\ny: A")
  expect panel.segment_names == ["B", "A"]
  expect panel.varieties[0].passes
    == [Pass { segment: 0, direction: :forward }, Pass { segment: 1, direction: :backward }]
  expect panel.varieties[1].passes == [Pass { segment: 1, direction: :forward }]
}

test tidied {
  "x: A+,B-, C"                              => "x: A B- C"
  "\u{feff}x:A\r\n\r\n# note\r\ny:\tB # why" => "x: A; y: B"
  " Golden \t Promise : A\u{a0}B"            => "Golden Promise: A B"
  "x,#2:A#1 #3 y: B"                         => "x,#2: A#1"
  "b chr1:1-5"                               => "b chr1: 1-5"  // The slip doesn't show.
  "Col-0#1: chr4:10-20- Ω a A"               => "Col-0#1: chr4:10-20- Ω a A"
}

test "a mistake is refused with its line number" {
  expect parse("x: A\n\nA B") fails :bad_line(3, :no_colon)
  expect parse(each("x:c:1", "x::A", "x:A y: B", "x:\u{a0}c:1")) fails :bad_line(1, :unclear_colon)
  expect parse(": A") fails :bad_line(1, :no_name)
  expect parse("x: , # none") fails :bad_line(1, :no_segments("x"))
  expect parse("x: A\nx : A") fails :bad_line(2, :name_taken("x"))
  expect parse("x: A y: B") fails :bad_line(1, :second_name("y:"))
  expect parse("x: A B–") fails :bad_line(1, :odd_dash("B–"))
  expect parse("# old Mac\rx: A\ry: B") fails :bad_line(1, :control_character)
  expect parse(['x', ':', 'A', '\n', 0xff]) fails :bad_line(2, :not_utf8)
  expect parse("x: A {each("-", "+", "-B", "B--", "B-+")}") fails :bad_line(1, :stray_sign(_))
  expect parse(each("", "# nothing\n")) fails :no_varieties
}

const mistakes: List<Text> = [
  "A B",
  "x:A,By:B,A",
  ": A",
  "x:",
  "first: B",
  "x: A y: B",
  "x: B–",
  "x: -B",
  "x: B--",
  "x: A\u{1}B",
]

type Filler = variety | blank | comment

test "the line number counts every kind of line" (before: List<Filler>, after: List<Filler>) {
  fill = List.filled_by(before.size + after.size, at => match (before + after)[at] {
    :variety => "v{at}: A B-"
    :blank => " "
    :comment => "# x: -B"
  })

  for mistake in mistakes {
    lines = ["first: A"] + fill[..before.size] + [mistake] + fill[before.size..] + ["y:"]
    for ending in ["\n", "\r\n"] {
      expect parse(lines.join(ending)) fails :bad_line(number, _) and number == before.size + 2
    }
  }
}

test "every list is read as it was written" (small: SmallPanel) {
  expect tidied(small.file()) == small.file().trim().replace("\n", "; ")
}

// The ways that a laboratory writes its lines.
table Layout       | colon: Str | prefix: Str | separator: Str | ending: Str {
  spaced           | ": "       | ""          | " "            | ""
  tight            | ":"        | ""          | ","            | ""
  tight_with_notes | ":"        | ""          | " "            | " # chr1:1-9"
  by_position      | ": "       | "chr1:"     | " "            | ""
  tabbed           | ":\t"      | "chr1:"     | ","            | ""
}

fn Layout.lines(self, lists: [List<Text>]) -> List<Text> {
  List.filled_by(lists.size, at => {
    words = lists[at].map(word => "{@prefix}{word}")
    "v{at}{@colon}{words.join(@separator)}{@ending}"
  })
}

test "every layout is read as it was written" (small: SmallPanel, layout: Layout) {
  expect tidied(layout.lines(small.lists()).join("\n")).replace("chr1:", "") == tidied(small.file())
}

test "a line that has lost its name's colon is refused" (small: SmallPanel, layout: Layout) {
  lists = small.lists()
  for at, words in lists {
    // A line such as `b chr1:1-5` can't be told from a variety called `b chr1`.
    if layout.prefix != "" and words.size == 1 { continue }
    var slipped = layout.lines(lists)
    slipped[at] = slipped[at].replace("v{at}:", "v{at} ")
    expect parse(slipped.join("\n")) fails :bad_line(number, _) and number == at + 1
  }
}

test "two lines that have run together are refused" (small: SmallPanel, layout: Layout) {
  written = layout.lines(small.lists())
  for at in 1..written.size {
    joined = written[at - 1].trim_suffix(layout.ending) + written[at]  // A comment would hide it.
    slipped = written[..at - 1] + [joined] + written[at + 1..]
    expect parse(slipped.join("\n")) fails :bad_line(number, _) and number == at
  }
}

test "an invisible character doesn't turn a backward pass into a new segment" {
  expect parse("x: A B-\ny: A B-\u{200b}") fails e
    and e.message() == "line 2: the line has an invisible character, U+200B"
  expect parse("Ω: Ω\u{200d}") fails :bad_line(1, :invisible(_))
}

test "the comment at the top of a joined file isn't a variety" {
  expect tidied("\u{feff}x: A\n\u{feff}# batch: second run\ny: B") == "x: A; y: B"
}

// A soft hyphen, zero-width spaces and joiners, a filler, a variation selector, a byte-order mark
// and a tag.
const invisibles = "\u{ad}\u{200b}\u{200c}\u{200d}\u{2060}\u{3164}\u{fe0f}\u{feff}\u{e0041}"

test "a file is read as it looks, or else refused at the line with the invisible character" (
  small: SmallPanel,
) {
  file = "# batch: one\n{samples.file(small.lists().first_items(2))}"
  for at in 0..=file.size {
    for invisible in invisibles.chars {
      read_back = tidied("{file[..at]}{invisible}{file[at..]}") catch e {
        expect e is :bad_line(number, _) and number == file[..at].count("\n") + 1
        continue
      }

      expect read_back == tidied(file)
    }
  }
}

test "files that are joined are read as they are apart" (small: SmallPanel, has_comment: Bool) {
  start = "\u{feff}{if has_comment { "# batch: one\n" } else { "" }}"
  files = small.file().lines().map(line => "{start}{line}\r\n")
  expect tidied(files.join("")) == files.map(file => tidied(file)).join("; ")
}

test "a variety's name keeps the invisible characters that its script needs" {
  name = each("دم\u{200c}سیاه", "葛\u{e0100}城")
  expect tidied("{name}: A") == "{name}: A"
}

test "a comment can follow a comma or the name's colon" {
  expect tidied("x: A,B,#was C") == "x: A B"
  expect parse("x:#not sequenced yet") fails :bad_line(1, :no_segments("x"))
}

test "a # begins a comment wherever a segment's name could begin, and nowhere else" (
  small: SmallPanel,
) {
  for separator in [" ", "\t", "\u{a0}", ",", ", ", " ,"] {
    names = small.lists()[0].map(word => "{segment_of(word)}:#1")
    line = "x,#2: {names.join(separator)}"
    expect tidied("{line}{separator}#3 y: -B") == "x,#2: {names.join(" ")}"
    expect parse("x:{separator}#3 A") fails :bad_line(1, :no_segments("x"))
  }
}

test "a typographic dash before a name is a slip too" {
  expect parse("x: A –B") fails :bad_line(1, :odd_dash("–B"))
}

// Hyphens, dashes and minus signs, with their small, full-width and long forms.
const dashes = "‐‑‒–—―−﹘﹣－⸺⸻"

test "no dash at either end of a name makes a new segment, but one inside it is kept" {
  for dash in dashes.chars {
    for sign in ["", "+", "-"] {
      for word in ["{dash}B{sign}", "B{dash}{sign}", "{dash}{sign}"] {
        expect parse("x: A {word} C") fails :bad_line(1, :odd_dash(_))
      }
    }

    expect tidied("x: 10{dash}20-") == "x: 10{dash}20-"
  }
}

test "how names are stored changes no list, and each is kept as it's first written" (
  small: SmallPanel,
  seed: u64,
) {
  var rng = random.new(seed), names = samples.spellings
  rng.shuffle(edit names)

  var file = "", first_written = Map<Letter, Text>()
  for index, words in small.lists() {
    file.add("\nv{index}:")
    for word in words {
      letter = Letter.from_name(segment_of(word)) else panic("a small panel's segments are letters")
      forms = names[Int(letter)]
      form = forms[rng.below(forms.size)]
      if not first_written.has(letter) { first_written[letter] = form }
      file.add(" {word.replace(letter.name, form)}")
    }
  }

  varieties = parse(small.file()).varieties
  expect parse(file) == Panel { segment_names: first_written.values(), varieties }
}

test "a variety's name is taken exactly when an earlier one is the same, however it's stored" {
  for forms in samples.spellings {
    for first in forms {
      for second in samples.spellings.flat_map(row => row) {
        file = "{first}: A\n{second}: B"
        if forms.has(second) {
          expect parse(file) fails :bad_line(2, :name_taken(name)) and name == first
        } else {
          expect tidied(file) == "{first}: A; {second}: B"
        }
      }
    }
  }
}
