test shorten {
  "TraesCS1A02G000100", 6 => "…000100"
  "chr4:100-200", 1       => "…0"
  "PHYA2", 3              => "…YA2"
  "FRI1", 3               => "FRI1"
  "FLC", 3                => "FLC"
  "A", 1                  => "A"
  "FLC", Int.max_value()  => "FLC"
}

test "characters are counted as a reader does, and keep the form that they're stored in" {
  expect shorten("caf\u{e9}", 3) == "caf\u{e9}" and shorten("cafe\u{301}", 3) == "cafe\u{301}"
  expect shorten("pre\u{301}fe\u{301}r\u{e9}", 3) == "…e\u{301}r\u{e9}"
  expect shorten("abq\u{323}\u{307}", 1) == "…q\u{323}\u{307}"  // No one code point has this.
  expect shorten("сегмент", 3) == "…ент"
  expect shorten("ab\u{1112}\u{1161}\u{11ab}", 1) == "…\u{1112}\u{1161}\u{11ab}"
  expect shorten("ab🇫🇷🇩🇪", 1) == "…🇩🇪"
}

fn shown(names: Str, kept: Kept?) -> Text {
  shown_names(names.words().map(name => "{name}"), kept).join(" ")
}

test shown {
  "1A100 1A200 tel", none      => "1A100 1A200 tel"
  "1A100 1A200 tel", 3         => "…100 …200 tel"
  "1A100 1A200 1B100 1D100", 3 => "1A100 …200 1B100 1D100"
  "1A100 1B100", 4             => "1A100 1B100"
  "chr1A100 chr1B100", 4       => "…A100 …B100"
  "1A100 100 A100", 3          => "…100 100 A100"  // The … tells them apart.
  "1A100 …100 1A200", 3        => "1A100 …100 …200"
  "abce abcE", 1               => "…e …E"
  "caf\u{e9} the\u{301}", 1    => "caf\u{e9} the\u{301}"
}

// Each case is one character to a reader, and the two accented ones look the same.
table Character | stored: Str | seen: Str {
  plain         | "e"         | "e"
  composed      | "\u{e9}"    | "\u{e9}"
  decomposed    | "e\u{301}"  | "\u{e9}"
  wide          | "光"        | "光"
  ellipsis      | "…"         | "…"
}

type Name = List<Character> where 1 <= it.size <= 6
type FewKept = Int where 1 <= it <= 5

fn stored(name: [Character]) -> Text { name.map(character => character.stored).join("") }
fn seen(name: [Character]) -> Text { name.map(character => character.seen).join("") }

// A slow, plain version of the rules in README.md, which needs no Unicode tables.
fn modeled(names: [Name], kept: Int) -> List<List<Character>> {
  cut = names.map(name => {
    if name.size <= kept + 1 { copy name[..] } else { [Character.ellipsis] + name.last_items(kept) }
  })

  List.filled_by(names.size, at => {
    if cut.count(other => seen(other) == seen(cut[at])) > 1 {
      copy names[at][..]
    } else {
      copy cut[at]
    }
  })
}

test "it agrees with the model" (names: List<Name>, kept: FewKept) {
  expect shown_names(names.map(name => stored(name)), kept)
    == modeled(names, kept).map(name => stored(name))
}
