// A slow, plain version of the report, written from its rules in README.md and its steps in
// NOTES.md. It works on words such as "B-", and shares no code with the program.
import ./samples

// Step 1. Each pair is a position in the reference and one in the variety.
pub fn matches(reference: [Text], variety: [Text]) -> List<(Int, Int)> {
  // most[i][j] is how many matches reference[i..] can make with variety[j..].
  var most = List.filled(reference.size + 1, List.filled(variety.size + 1, 0))
  for i in reverse 0..reference.size {
    for j in reverse 0..variety.size {
      with_both = if reference[i] == variety[j] { most[i + 1][j + 1] + 1 } else { 0 }
      most[i][j] = max(with_both, max(most[i + 1][j], most[i][j + 1]))
    }
  }

  var found = List<(Int, Int)>(), next = 0
  for i in 0..reference.size {
    for j in next..variety.size {
      if reference[i] == variety[j] and found.size + 1 + most[i + 1][j + 1] == most[0][0] {
        found.push((i, j))
        next = j + 1
        break
      }
    }
  }

  found
}

pub data Change { position: Int, kind: Text, from: List<Text>, to: List<Text> }

// A stretch of the reference that has `position` passes before it, and a stretch of the variety.
type Gap { position: Int, from: List<Text>, to: List<Text> }

pub fn changes(reference: [Text], variety: [Text]) -> List<Change> {
  whole = Gap { position: 0, from: reference, to: variety }
  split(whole).flat_map(gap => explain(gap, reference, variety))
}

// What's left around the matches, even where that's nothing.
fn split(whole: Gap) -> List<Gap> {
  pairs = [(-1, -1)] + matches(whole.from, whole.to) + [(whole.from.size, whole.to.size)]
  List.filled_by(pairs.size - 1, at => {
    ((i, j), (next_i, next_j)) = (pairs[at], pairs[at + 1])
    Gap {
      position: whole.position + i + 1,
      from: whole.from[i + 1..next_i],
      to: whole.to[j + 1..next_j],
    }
  })
}

// Steps 2 and 3.
fn explain(gap: Gap, reference: [Text], variety: [Text]) -> List<Change> {
  if gap.from.all(word => passes_through(gap.to, word) == 0) {
    return one_change(gap, reference, variety)
  }

  pieces = split(Gap { ..gap, to: samples.turned(gap.to) })
  (first, last) = (pieces[0], pieces[pieces.size - 1])
  position = first.position + first.from.size
  from = reference[position..last.position]
  [Change { position, kind: "inversion", from, to: samples.turned(from) }]
    + pieces[1..pieces.size - 1].flat_map(inner => one_change(inner, reference, variety))
    + explain(Gap { ..first, to: samples.turned(last.to) }, reference, variety)
    + explain(Gap { ..last, to: samples.turned(first.to) }, reference, variety)
}

fn one_change(gap: Gap, reference: [Text], variety: [Text]) -> List<Change> {
  var words = Set<Text>()
  for word in gap.from {
    (had, has) = (passes_through(reference, word), passes_through(variety, word))
    words.add(if has < had { "deletion" } else { "move" })
  }

  for word in gap.to {
    (had, has) = (passes_through(reference, word), passes_through(variety, word))
    words.add(if had == 0 { "insertion" } else if has > had { "repeat" } else { "move" })
  }

  if words.is_empty() { return [] }
  [
    Change {
      position: gap.position,
      kind: words.keys().sorted().join("+"),
      from: gap.from,
      to: gap.to,
    },
  ]
}

// How many of the list's passes go through the word's segment, either way.
fn passes_through(list: [Text], word: Str) -> Int {
  list.count(other => other.trim_suffix("-") == word.trim_suffix("-"))
}

// The whole table, for varieties called v0, v1 and so on, and the default reference.
pub fn report(lists: [List<Text>]) -> Text {
  copies = lists.map(list => lists.count(other => other == list))
  chosen = copies.find(copies.max() else 0) else panic("there's a list")
  reference = lists[chosen]
  found = lists.map(list => changes(reference, list))

  var rows = List<((Int, Int, Int), Text)>()
  for change in Set.of(found.flat_map(own => own)) {
    sharers = List.filled_by(lists.size, at => at).filter(at => found[at].has(change))
    after = if change.position == 0 { "-" } else { reference[change.position - 1] }
    rows.push(
      (
        (change.position, change.from.size, sharers[0]),
        "v{chosen}\t{change.position}\t{after}\t{change.kind}\t{cell(change.from)}\t{cell(change.to)}\t"
          + "{sharers.size}\t{sharers.map(at => "v{at}").join(":")}\n",
      )
    )
  }

  "reference\tposition\tafter\tkind\tfrom\tto\tcount\tvarieties\n"
    + rows.sorted().map(row => row.1).join("")
}

fn cell(words: [Text]) -> Text {
  if words.is_empty() { "-" } else { words.join(" ") }
}
