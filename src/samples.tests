// Generated panels for the tests. They use few segments, so that the varieties overlap a lot.
//
// A variety's list is a List<Text> of words, such as ["A", "B-"].
import random

// A test takes a SmallPanel or a SmallList as a parameter, to have Stet generate and shrink it, and
// then asks it for its words. Don't wrap them in records: Stet then generates only shorter lists.
pub type Letter = a | b | c | d | e | f
type Choice { letter: Letter, is_backward: Bool }
pub type SmallList = List<Choice> where 1 <= it.size <= 10
pub type SmallPanel = List<SmallList> where 1 <= it.size <= 7

pub fn SmallList.words(self) -> List<Text> {
  @map(choice => "{choice.letter.name}{if choice.is_backward { "-" } else { "" }}")
}

pub fn SmallPanel.lists(self) -> List<List<Text>> { @map(list => list.words()) }
pub fn SmallPanel.file(self) -> Text { file(@lists()) }

// The list that's written as in "A B-".
pub fn list_of(text: Str) -> List<Text> { text.words().map(word => "{word}") }

// The varieties are called v0, v1 and so on.
pub fn file(lists: [List<Text>]) -> Text {
  var text = ""
  for index, words in lists { text.add("v{index}: {words.join(" ")}\n") }
  text
}

// A small panel's file with long names for its segments, and the same file with the names that
// `--short 2` should show. Segments e and f end alike.
pub fn with_long_names(lists: [List<Text>]) -> (Text, Text) {
  used = lists.flat_map(words => segments_of(words))
  is_clash = used.has("e") and used.has("f")
  names = [
    ("a", "Traes1A09", "…09"),
    ("b", "Traes1B01", "…01"),
    ("c", "Gpc", "Gpc"),
    ("d", "Vrn1", "…n1"),
    ("e", "Traes1A05", if is_clash { "Traes1A05" } else { "…05" }),
    ("f", "Traes1D05", if is_clash { "Traes1D05" } else { "…05" }),
  ]

  var long = file(lists), short = file(lists)
  for (letter, whole, shown) in names {
    long = long.replace(" {letter}", " {whole}")
    short = short.replace(" {letter}", " {shown}")
  }

  (long, short)
}

// Each row has the ways to store one name. No two rows are the same name, however alike they look.
pub const spellings: List<List<Text>> = [
  ["\u{e9}", "e\u{301}", "e\u{341}"],
  ["\u{c9}", "E\u{301}"],
  ["e"],
  ["\u{ff45}"],  // A full-width e.
  ["\u{1ec7}", "\u{1eb9}\u{302}", "\u{ea}\u{323}", "e\u{323}\u{302}", "e\u{302}\u{323}"],
  ["\u{c5}", "\u{212b}", "A\u{30a}"],
  ["K", "\u{212a}"],
  ["\u{439}", "\u{438}\u{306}"],
  ["\u{d55c}", "\u{d558}\u{11ab}", "\u{1112}\u{1161}\u{11ab}"],
]

// The file for a panel in which each list is shared by this many varieties.
pub fn with_copies(groups: [(Int, List<Text>)]) -> Text {
  file(groups.flat_map(((count, words)) => List.filled(count, words)))
}

// The file for a few lists that go back and forth through two segments, which nests their
// turnarounds deeply. Most are on thin strands.
pub fn tangle(seed: u64) -> Text {
  var rng = random.new(seed), groups = List<(Int, List<Text>)>()
  for _ in 0..rng.between(2, 6) {
    words = List.filled_by(rng.between(1, 8), _ => "{["A", "A-", "B", "B-"][rng.below(4)]}")
    groups.push(([1, 1, 1, 1, 2, 20][rng.below(6)], words))
  }

  with_copies(groups)
}

type SmallChange = deletion | inversion | repeat | substitution | late_start | early_end

// The file for a crowded panel of related varieties. That makes a tall map with short bends, which
// unrelated lists don't.
pub fn family(seed: u64) -> Text {
  var rng = random.new(seed)
  count = rng.between(20, 80)
  file(relatives(count, edit rng))
}

// The file for a few related lists, of which some are rare and some have hundreds of varieties.
pub fn lopsided_family(seed: u64) -> Text {
  var rng = random.new(seed)
  lists = relatives(10, edit rng)
  with_copies(lists.map(list => ([1, 1, 5, 14, 70, 400][rng.below(6)], list)))
}

// Up to `count` lists. Each is a copy of an earlier one, with a few small changes or none.
fn relatives(count: Int, edit rng: random.Rng) -> List<List<Text>> {
  var lists: List<List<Text>> = [List.filled_by(12, number => "s{number}")]
  for _ in 1..count {
    var child = copy lists[rng.below(lists.size)]
    for _ in 0..rng.below(3) {
      if not child.is_empty() { child = after_one_small_change(child, edit rng) }
    }

    if not child.is_empty() { lists.push(child) }
  }

  lists
}

// The list after one change, at one or two of its words. It may be left empty.
fn after_one_small_change(words: [Text], edit rng: random.Rng) -> List<Text> {
  start = rng.below(words.size)
  end = min(start + rng.between(1, 2), words.size)
  (before, stretch, after) = (words[..start], words[start..end], words[end..])
  match SmallChange.all[rng.below(SmallChange.all.size)] {
    :deletion => before + after
    :inversion => before + turned(stretch) + after
    :repeat => before + stretch + stretch + after
    :substitution => before + stretch.map(word => "x{word}") + after
    :late_start => stretch + after
    :early_end => before + stretch
  }
}

// The list after up to six changes, each to a stretch of any length. They may overlap or touch.
pub fn after_changes_of_any_size(words: [Text], edit rng: random.Rng) -> List<Text> {
  var list = copy words
  for _ in 0..rng.below(7) {
    start = rng.below(list.size)
    end = rng.between(start + 1, list.size)
    (before, stretch, after) = (list[..start], list[start..end], list[end..])
    changed = match rng.below(5) {
      0 => before + turned(stretch) + after
      1 => before + stretch.map(word => opposite(word)) + after
      2 => before + after + stretch
      else => after_one_small_change(list, edit rng)
    }

    if not changed.is_empty() { list = changed }
  }

  list
}

// Up to 40 segments in any order, each once and read either way.
pub fn any_list(edit rng: random.Rng) -> List<Text> {
  var words = List.filled_by(rng.between(2, 40), number => "s{number}{["", "-"][rng.below(2)]}")
  rng.shuffle(edit words)
  words
}

// Some of the words, in the same order.
pub fn thinned(words: [Text], edit rng: random.Rng) -> List<Text> {
  (kept, odds) = (rng.below(words.size), rng.between(1, 4))
  List
    .filled_by(words.size, at => at)
    .filter(at => at == kept or rng.below(5) < odds)
    .map(at => copy words[at])
}

// A list that has some of the words in another order, or disagrees with them in a few places, or
// has nothing to do with them. It may have repeats.
pub fn any_conflicting_list(words: [Text], edit rng: random.Rng) -> List<Text> {
  if rng.below(3) == 0 {
    var reordered = thinned(words, edit rng)
    rng.shuffle(edit reordered)
    return reordered
  }

  var list = if rng.below(2) == 0 { copy words } else { any_list(edit rng) }
  for _ in 0..rng.between(1, 6) {
    changed = after_one_small_change(list, edit rng)
    if not changed.is_empty() { list = changed }
  }

  list
}

pub fn segment_of(word: Str) -> Str { word.trim_suffix("-") }

// The list with every segment read forward.
pub fn segments_of(words: [Text]) -> List<Text> { words.map(word => "{segment_of(word)}") }

// The list with only its first pass through each segment.
pub fn without_repeats(words: [Text]) -> List<Text> {
  words.group_by(word => "{segment_of(word)}").values().map(same => copy same[0])
}

// The same list, read from its other end. The model uses this, so it's apart from changes.stet's.
pub fn turned(words: [Text]) -> List<Text> { words.reversed().map(word => opposite(word)) }

// The same segment, read the other way.
fn opposite(word: Str) -> Text {
  if word.strip_suffix("-") is some(name) { name } else { "{word}-" }
}
