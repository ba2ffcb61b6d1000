// The names that a map or a report shows for the segments.
import unicode

// How many characters a shortened name keeps.
pub type Kept = Int where it >= 1

// Shortens the names, if `kept` is given. One stays whole if it could be taken for another segment.
pub fn shown_names(names: [Text], kept: Kept?) -> List<Text> {
  claim result.size == names.size
  claim if kept is none { result == names }

  // Two segments are only shown alike if their whole names look alike.
  claim every a in 0..names.size {
    every b in 0..names.size {
      if look_alike(result[a], result[b]) { look_alike(names[a], names[b]) }
    }
  }

  // A name is shortened unless that would look like a whole name, or another's short one.
  claim if kept is some(count) {
    every at, name in names {
      result[at] == if is_taken(names, at, count) { name } else { shorten(name, count) }
    }
  }

  count = kept else return names
  short = names.map(name => shorten(name, count))

  // An accented letter looks the same however it's stored, so names are compared in one form.
  is_unique = find_unique((short + names).map(name => unicode.nfc(name)))
  List.filled_by(names.size, at => if is_unique[at] { copy short[at] } else { copy names[at] })
}

// Says of each text whether no other is the same.
fn find_unique(texts: [Text]) -> List<Bool> {
  claim result.size == texts.size
  claim every at, text in texts {
    result[at] == every index, other in texts { index == at or other != text }
  }

  var first = Map<Text, Size>(), is_unique = List.filled(texts.size, true)
  for done, text in texts {
    invariant every key, at in first { at < done and texts[at] == key }
    invariant every at in 0..done { first.has(texts[at]) }
    invariant every at in done..texts.size { is_unique[at] }
    invariant every at in 0..done {
      is_unique[at] == every index in 0..done { index == at or texts[index] != texts[at] }
    }

    if first.get(text) is some(earlier) {
      is_unique[earlier] = false
      is_unique[done] = false
    } else {
      first[text] = done
    }
  }

  is_unique
}

spec fn look_alike(a: Str, b: Str) -> Bool { unicode.nfc(a) == unicode.nfc(b) }

spec fn is_taken(names: [Text], at: Int, kept: Kept) -> Bool {
  names.get(at) is some(name) and any index, other in names {
    look_alike(shorten(name, kept), other)
      or index != at and look_alike(shorten(name, kept), shorten(other, kept))
  }
}

fn shorten(name: Str, kept: Kept) -> Text {
  dropped = unicode.grapheme_count(name) - kept
  if dropped <= 1 { return name }  // The … would take the room that it saves.
  "…{name[unicode.first_graphemes(name, dropped).size..]}"
}
