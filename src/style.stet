// The map's colors, and the room that text needs.
import unicode

pub const font_size = 12
pub const segment_ink = "#47566b"
pub const flipped_ink = "#b86e00"

// Each is dark enough to carry a white arrow, and to be read as a label on white.
const palette: List<Text> = [
  "#1f6fb8", "#e06c00", "#1e9468", "#c9303e", "#7b52b5", "#a38400",
  "#d1549c", "#0f98ae", "#8a5636", "#5d8f1c", "#2c3a75", "#66707a",
]

// Past the palette, the hue steps by the golden angle, which keeps neighbors far apart.
pub fn color(index: Size) -> Text {
  if palette.get(index) is some(chosen) { return chosen }
  hue = index * 1375 % 3600 / 10
  (low, high) = (25 + index % 4 * 15, 130 + index % 3 * 25)
  channels = [0, 120, 240].map(primary => {
    distance = ((hue - primary + 540) % 360 - 180).abs()
    low + (high - low) * (120 - distance).clamp(0, 60) / 60
  })

  // Not every drawing program reads hsl().
  "#{channels.map(channel => channel.hex(2)).join("")}"
}

// This is at least the width of Latin, Greek or Cyrillic text in bold Arial or Liberation Sans. For
// other fonts and scripts it's only an estimate.
pub fn text_width(text: Str, size: Int) -> Int {
  // A viewer draws a letter and its accent as one character, which may be wider than the letter.
  (unicode.nfc(text).char_list().sum(c => percent_of_font_size(c)) * size).ceil_div(100)
}

// A row of letters or signs has at least the width of its widest, as Chromium draws it in bold
// Liberation Sans, whose widths are Arial's. To measure a character, set a canvas's font to
// "bold 100px Liberation Sans" and call measureText. test/lettering.py has Chromium check a map for
// every Latin, Greek and Cyrillic letter, and for …, — and №. It doesn't try the other signs.
fn percent_of_font_size(c: Char) -> Int {
  match c {
    // ASCII. These are generous: the widest in each row measure 33, 39, 98, 61 and 78.
    'i' | 'j' | 'l' | 'I' | ' ' | '.' | ',' | ':' | '-' => 38
    'f' | 'r' | 't' => 48
    'm' | 'w' | 'M' | 'W' | '@' | '%' => 105
    'a'..='z' | '0'..='9' => 66
    ' '..='~' => 80

    // The everyday letters and signs that measure more than 80. They go up to 94 (œ) and 112 (№).
    'æ' | 'œ' | 'Ŵ' | '¼' | '½' | '¾' => 95
    'Έ' | 'Ή' | 'Ό' | 'Ύ' | 'Ώ' | 'Μ' | 'Φ' | 'Ψ' | 'Ω' | 'ω' | 'ώ' => 95
    'Ђ' | 'Ћ' | 'Ж' | 'М' | 'Ф' | 'Ъ' | 'ф' | 'ш' | 'щ' | 'ы' | 'ю' | 'њ' => 95
    'Æ' | 'Œ' | 'Љ' | 'Њ' | 'Ш' | 'Щ' | 'Ы' | 'Ю' | 'љ' => 115
    '…' | '—' | '―' | '‰' | '™' | '№' => 115

    // The rest of the everyday letters, which every version of those fonts has. Up to 79 (Ĳ).
    '\u{a0}'..='ſ' | 'Ș'..='ț' | 'Ά'..='ώ' | 'Ѐ'..='џ' | 'Ґ' | 'ґ' => 80

    // A rarer letter, or one with an accent left over, may be borrowed from a wider font. The
    // widest measured 142 (Ǆ).
    '\u{300}'..='\u{36f}' => 30
    _ if unicode.script(c) is :latin | :greek | :cyrillic => 150

    // Anything else is a guess, by how many of a terminal's cells it fills.
    else => [0, 80, 120][unicode.char_width(c)]
  }
}

test "a hundred strands have a hundred colors" {
  expect Set.of(List.filled_by(100, index => color(index))).size == 100
}

test color {
  0  => "#1f6fb8"
  12 => "#194d82"  // The hue is 210, which is halfway from cyan to blue.
}

test text_width {
  "", 12            => 0
  "Col-0", 10       => 29
  "越光", 10        => 24
  "…Шар", 10        => 39
  "caf\u{e9}", 10   => 26
  "cafe\u{301}", 10 => 26
}
