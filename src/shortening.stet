// The names that a map or a report shows for the segments.
import unicode

// How many characters a shortened name keeps.
pub type Kept = Int where it >= 1

// Shortens the names, if `kept` is given. One stays whole if it could be taken for another segment.
pub fn shown_names(names: [Text], kept: Kept?) -> List<Text> {
  count = kept else return names
  short = names.map(name => shorten(name, count))

  // An accented letter looks the same however it's stored, so names are compared in one form.
  var uses = Map<Text, Int>()
  for name in names + short { uses.increment(unicode.nfc(name)) }

  List.filled_by(names.size, at => {
    if uses[unicode.nfc(short[at])] == 1 { copy short[at] } else { copy names[at] }
  })
}

fn shorten(name: Str, kept: Kept) -> Text {
  dropped = unicode.grapheme_count(name) - kept
  if dropped <= 1 { return name }  // The … would take the room that it saves.
  "…{name[unicode.first_graphemes(name, dropped).size..]}"
}
