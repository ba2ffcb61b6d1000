// A panel is the set of varieties that a laboratory describes, one on each line of a file:
//
//     Col-0: A B C D    # a comment
//     Ler-0: A C- B- D
import unicode

// A segment's position in `Panel.segment_names`.
pub type Segment = Size

pub type Direction = forward | backward

// One reading of a segment by a variety.
pub data Pass { segment: Segment, direction: Direction }

pub data Variety { name: Text, passes: List<Pass> }

// The segments are numbered in the order that the file first names them, and keep that spelling.
pub data Panel { segment_names: List<Text>, varieties: List<Variety> }

pub type Problem =
  | not_utf8
  | control_character
  | invisible(Char)
  | no_colon
  | unclear_colon
  | no_name
  | no_segments(variety: Text)
  | name_taken(variety: Text)
  | stray_sign(word: Text)
  | odd_dash(word: Text)
  | second_name(word: Text)

pub type Error = bad_line(line_number: Int, problem: Problem) | no_varieties

pub fn Error.message(self) -> Text {
  match self {
    :bad_line(line_number, problem) => "line {line_number}: {problem.message()}"
    :no_varieties => "there are no varieties to draw"
  }
}

fn Problem.message(self) -> Text {
  match self {
    :not_utf8 => "the text isn't UTF-8"
    :control_character => "the line has a control character"
    :invisible(c) => "the line has an invisible character, U+{Int(c).hex(4).upper_ascii()}"
    :no_colon => "expected a name, a colon and segments, as in 'Col-0: A B- C'"
    :unclear_colon =>
      "a variety's name needs a colon and a space after it, since the line has another colon"
    :no_name => "expected a variety's name before the colon"
    :no_segments(variety) => "'{variety}' has no segments"
    :name_taken(variety) => "there's already a variety called '{variety}'"
    :stray_sign(word) => "in '{word}', expected a segment's name and then at most one + or -"
    :odd_dash(word) => "'{word}' has a dash, but only a plain - after the name means backward"
    :second_name(word) => "'{word}' looks like another variety, which needs its own line"
  }
}

// Numbers the segments in the order that they're met, and keeps each name as it was first written.
// Two that only differ in how their accents are stored are one name.
type SegmentNames { numbers: Map<Text, Size> = Map(), written: List<Text> = [] }
  claim every at, name in @written { @numbers.get(unicode.nfc(name)) == at }
  claim every _, at in @numbers { at < @written.size }

fn SegmentNames.number(edit self, name: Str) -> Size {
  number = @numbers.get_or_insert(unicode.nfc(name), @written.size)
  if number == @written.size { @written.push(name) }
  number
}

// Two varieties' names are the same exactly when their keys are.
type VarietyName { shown: Text, key: Text }
  claim @key == unicode.nfc(@shown)

// A run of spaces counts as one. Those at the ends don't count, and nor does how accents are
// stored.
fn VarietyName.new(written: Str) -> VarietyName {
  shown = unicode.words(written).join(" ")
  key = unicode.nfc(shown)
  VarietyName { shown, key }
}

// The variety that has this name, in any way that a file could write it.
pub fn find_variety(varieties: [Variety], name: Str) -> read Variety? {
  wanted = VarietyName(name)
  varieties.first_where(variety => VarietyName(variety.name).key == wanted.key)
}

pub fn parse(input: [u8]) -> Panel {
  // No name counts as two segments or two varieties, however its accents are stored.
  claim if succeeds { result.segment_names.all_distinct(name => unicode.nfc(name)) }
  claim if succeeds {
    result.varieties.all_distinct(variety => unicode.nfc(variety.name))
  }

  var segments = SegmentNames {}, varieties = List<Variety>(), position_by_key = Map<Text, Size>()
  for index, bytes in lines(input) {
    invariant every variety in varieties { position_by_key.has(unicode.nfc(variety.name)) }

    parsed = parse_line(bytes, edit segments) catch problem {
      fail Error.bad_line(index + 1, problem)
    }

    (name, passes) = take parsed else continue
    if position_by_key.get(name.key) is some(earlier) {
      fail Error.bad_line(index + 1, :name_taken(varieties[earlier].name))
    }

    position_by_key[name.key] = varieties.size
    varieties.push(Variety { name: name.shown, passes })
  }

  if varieties.is_empty() { fail Error.no_varieties }
  Panel { segment_names: segments.written, varieties }
}

// Any line may start with a byte-order mark, since the input may be several files joined together.
pub fn lines(input: [u8]) -> List<[u8]> {
  input.split('\n').list().map(line => line.strip_prefix("\u{feff}") else line)
}

// Returns a variety's name and its list, or none for a line that's blank or only a comment.
fn parse_line(bytes: [u8], edit segments: SegmentNames) -> (VarietyName, List<Pass>)? {
  whole = bytes.utf8() else fail Problem.not_utf8
  if whole.trim_end().char_list().any(c => c != '\t' and c.is_unsafe_to_print()) {
    fail Problem.control_character
  }

  (written_name, after_colon) = cut_line(whole)
  if after_colon is none and unicode.trim(written_name).is_empty() { return none }

  // An invisible character would hide a sign or a #, or make two names differ that look the same.
  if stray_invisible_in_name(written_name) is some(c) { fail Problem.invisible(c) }
  list = after_colon else fail Problem.no_colon
  for c in list.chars {
    if unicode.is_default_ignorable(c) { fail Problem.invisible(c) }
  }

  // The colon may be a segment's, as in `b chr1:1-5 chr1:6-9`, or two lines may have run together.
  if list.has(':') and list[0] is not ' ' | '\t' { fail Problem.unclear_colon }

  name = VarietyName(written_name)
  if name.shown.is_empty() { fail Problem.no_name }

  var passes = List<Pass>()
  for word in unicode.words(list.replace(",", " ")) {
    (segment_name, direction) = parse_word(word)
    passes.push(Pass { segment: segments.number(segment_name), direction })
  }

  if passes.is_empty() { fail Problem.no_segments(name.shown) }
  (name, passes)
}

// Drops a line's comment, and cuts the rest at its first colon into a variety's name and its list.
// There's no list if there's no colon before the comment.
fn cut_line(line: Str) -> (Str, Str?) {
  (name, after_colon) = line.cut(':')
  if find_comment(name, c => c.is_space()) is some(at) { return (name[..at], none) }
  list = after_colon else return (name, none)
  end = find_comment(list, c => c.is_space() or c == ',') else list.size
  (name, list[..end])
}

// Finds the first # that starts a word. One inside a word is part of a name, as in the pangenome
// style `Col-0#1#chr4`.
fn find_comment(text: Str, is_separator: fn(Char) -> Bool) -> Size? {
  var starts_word = true
  for (at, c) in unicode.char_indices(text) {
    if c == '#' and starts_word { return at }
    starts_word = is_separator(c)
  }

  none
}

// A variety's name may have an invisible character after one that isn't ASCII, as some scripts
// need.
fn stray_invisible_in_name(name: Str) -> Char? {
  var is_allowed = false
  for c in name.chars {
    if not unicode.is_default_ignorable(c) {
      is_allowed = c > '\u{7f}' and not c.is_space()
    } else if not is_allowed {
      return c
    }
  }

  none
}

// A slip such as `-B` or `B–` is refused, since it would be drawn as a new segment, read forward.
fn parse_word(word: Str) -> (Str, Direction) {
  (name, direction) = if word.strip_suffix("-") is some(rest) {
    (rest, Direction.backward)
  } else {
    (word.trim_suffix("+"), Direction.forward)
  }

  characters = name.char_list()
  (some(first), some(last)) =
    (characters.first(), characters.last()) else fail Problem.stray_sign(word)
  if first is '+' | '-' or last is '+' | '-' { fail Problem.stray_sign(word) }
  if is_dash(first) or is_dash(last) { fail Problem.odd_dash(word) }
  if last == ':' { fail Problem.second_name(word) }
  (name, direction)
}

// Unicode counts its minus sign as a symbol.
fn is_dash(c: Char) -> Bool { unicode.category(c) is :dash_punctuation or c == '\u{2212}' }

// Writes the passes as a file would, as in "A C- B- D".
pub fn spell(passes: [Pass], segment_names: [Text]) -> Text {
  words = passes.map(pass => {
    sign = if pass.direction is :backward { "-" } else { "" }
    "{segment_names[pass.segment]}{sign}"
  })

  words.join(" ")
}
