import random
import ./ordering { order_of }
import ./samples { Letter, SmallList, SmallPanel, list_of, segments_of, without_repeats }

fn ordered(text: Str) -> Text {
  described = panel.parse(text)
  order_of(described).map(segment => described.segment_names[segment]).join(" ")
}

test ordered {
  "x: A C B D\ny: A B C D\nz: A B C D" => "A B C D"  // The first variety is outvoted.
  "x: A C B D\ny: A B C D"             => "A C B D"  // But it wins a tie.
  "x: A B C\ny: B C A\nz: C A B"       => "A B C"    // These outvote each other in a circle.
  "x: A C- B- D\ny: A B C D"           => "A B C D"  // An inversion agrees with the order.
  "x: A B- C- D\ny: A B C D"           => "A B C D"  // Two inversions don't make y look rearranged.
  "x: C- B- A-\ny: A B C"              => "A B C"
  "x: C- B- A-"                        => "C B A"  // These are all flipped.
  "x: A B C B C A D"                   => "A B C D"
}

test "in a circle, the pair that the fewest varieties agree on gives way" {
  counts = each([1, 2, 3], [3, 1, 2], [2, 3, 1])
  file =
    samples.with_copies([(counts[0], ["A", "B"]), (counts[1], ["B", "C"]), (counts[2], ["C", "A"])])
  expect ordered(file) == ["B C A", "C A B", "A B C"][counts.find(1) else panic("one is weakest")]
}

// See rule 4 in NOTES.md. With X A B, y would turn around as well as x.
test "a tie on a pair goes to a variety that has the two as neighbors" {
  expect ordered("x: A X B\ny: B A\np: X A\nq: X A") == "X B A"
}

test "a majority wins even if each of its varieties has a segment of its own" {
  found = ordered("p: B Y A\nq: B Y A\nx: A X1 B\ny: A X2 B\nz: A X3 B")
  expect follows(found, list_of(each("A X1 B", "A X2 B", "A X3 B")))
}

test "a rare segment inside an inversion stays between its neighbors" {
  expect follows(ordered("x: A B C D E\ny: A B C D E\nz: A D- X- B- E"), list_of("A B X D E"))
}

test "a moved stretch keeps its own segments together" {
  found = ordered("x: A B C D E F\ny: A B C D E F\nz: B X1 X2 X3 A C D E F")
  expect found == "A B X1 X2 X3 C D E F"
}

// Whether the segments come in `order` in the same sequence.
fn follows(order: Str, segments: [Text]) -> Bool {
  list_of(order).filter(segment => segments.has(segment)) == segments
}

test "every segment gets one place" (small: SmallPanel) {
  text = small.file()
  expect list_of(ordered(text)).sorted() == panel.parse(text).segment_names.sorted()
}

test "if all the varieties can follow one order, they all do" (small: SmallPanel, seed: u8) {
  var hidden = Letter.all.map(letter => "{letter.name}"), rng = random.new(seed)
  rng.shuffle(edit hidden)
  agreeing = small.lists().map(words => hidden.filter(segment => segments_of(words).has(segment)))
  found = ordered(samples.file(agreeing))
  for words in agreeing { expect follows(found, words) }
}

test "a list that more than half of the varieties have is followed" (
  small: SmallPanel,
  common: SmallList,
) {
  majority = without_repeats(segments_of(common.words()))
  others = small.lists().map(words => segments_of(words))
  found = ordered(samples.file(others + List.filled(others.size + 1, majority)))
  expect follows(found, majority)
}

test "with no repeats, the majority's list is followed whichever way its segments are read" (
  small: SmallPanel,
  common: SmallList,
) {
  majority = without_repeats(common.words())
  others = small.lists().map(words => without_repeats(words))
  found = ordered(samples.file(others + List.filled(others.size + 1, majority)))
  expect follows(found, segments_of(majority))
}

test "a link is adopted exactly when it makes no cycle" (pairs: List<(Letter, Letter)>) {
  var ranking = Ranking.new([0, 1, 2, 3, 4, 5]), adopted = List<Link>()
  for (first, second) in pairs.filter(pair => pair.0 != pair.1) {
    link = Link { earlier: Int(first), later: Int(second), votes: 1 }
    reached = graph.reachable([link.later], from => {
      adopted.filter(other => other.earlier == from).map(other => other.later)
    })

    is_adopted = ranking.adopt(link)
    expect is_adopted == not reached.has(link.earlier)
    if is_adopted { adopted.push(link) }
    expect adopted.all(other => ranking.position[other.earlier] < ranking.position[other.later])
  }
}
