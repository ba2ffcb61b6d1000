import random
import ./samples { Letter, Lists, Word, Words }

fn ordered(text: Str) -> Text {
  described = panel.parse(text)
  is_flipped = strands.flips(described.segment_names.size, described.varieties)
  found = find(strands.gather(described.varieties), is_flipped)
  found.map(segment => described.segment_names[segment]).join(" ")
}

test ordered {
  "x: A C B D\ny: A B C D\nz: A B C D" => "A B C D"  // The first variety is outvoted.
  "x: A C B D\ny: A B C D"             => "A C B D"  // But it wins a tie.
  "x: A B C\ny: B C A\nz: C A B"       => "A B C"    // These outvote each other in a circle.
  "x: A C- B- D\ny: A B C D"           => "A B C D"  // An inversion agrees with the order.
  "x: A B- C- D\ny: A B C D"           => "A B C D"  // Two inversions don't make y look rearranged.
  "x: C- B- A-\ny: A B C"              => "A B C"
  "x: C- B- A-"                        => "C B A"  // These are all flipped.
  "x: A B C B C A D"                   => "A B C D"
}

test "in a circle, the pair that the fewest varieties agree on gives way" {
  counts = each([1, 2, 3], [3, 1, 2], [2, 3, 1])
  file = samples.with_copies([(counts[0], "A B"), (counts[1], "B C"), (counts[2], "C A")])
  expect ordered(file) == ["B C A", "C A B", "A B C"][counts.find(1) else panic("one is weakest")]
}

// See rule 4 in NOTES.md. With X A B, y would turn around as well as x.
test "a tie on a pair goes to a variety that has the two as neighbors" {
  expect ordered("x: A X B\ny: B A\np: X A\nq: X A") == "X B A"
}

test "a majority wins even if each of its varieties has a segment of its own" {
  found = ordered("p: B Y A\nq: B Y A\nx: A X1 B\ny: A X2 B\nz: A X3 B")
  expect follows(found, each("A X1 B", "A X2 B", "A X3 B"))
}

test "a rare segment inside an inversion stays between its neighbors" {
  expect follows(ordered("x: A B C D E\ny: A B C D E\nz: A D- X- B- E"), "A B X D E")
}

test "a moved stretch keeps its own segments together" {
  found = ordered("x: A B C D E F\ny: A B C D E F\nz: B X1 X2 X3 A C D E F")
  expect found == "A B X1 X2 X3 C D E F"
}

// Whether the words of `list` come in `order` in the same sequence.
fn follows(order: Str, list: Str) -> Bool {
  wanted = list.words().list()
  order.words().filter(word => wanted.has(word)) == wanted
}

fn forward(letters: [Letter]) -> Words {
  letters.map(letter => Word { letter, is_backward: false })
}

fn distinct_letters(words: [Word]) -> List<Letter> { Set.of(words.map(word => word.letter)).keys() }

test "every segment gets one place" (lists: Lists) {
  text = samples.file(lists)
  expect ordered(text).words().map(word => "{word}").sorted()
    == panel.parse(text).segment_names.sorted()
}

test "if all the varieties can follow one order, they all do" (lists: Lists, seed: u8) {
  var hidden = copy Letter.all[..], rng = random.new(seed)
  rng.shuffle(edit hidden)
  agreeing =
    lists.map(words => forward(hidden.filter(letter => distinct_letters(words).has(letter))))
  found = ordered(samples.file(agreeing))
  for words in agreeing { expect follows(found, samples.spell(words)) }
}

test "a list that more than half of the varieties have is followed" (lists: Lists, common: Words) {
  majority = forward(distinct_letters(common))
  others = lists.map(words => forward(words.map(word => word.letter)))
  found = ordered(samples.file(others + List.filled(others.size + 1, majority)))
  expect follows(found, samples.spell(majority))
}

test "that holds whichever way the segments are read" (lists: Lists, common: Words) {
  majority = without_repeats(common)
  others = lists.map(words => without_repeats(words))
  found = ordered(samples.file(others + List.filled(others.size + 1, majority)))
  expect follows(found, samples.spell(majority).replace("-", ""))
}

fn without_repeats(words: [Word]) -> Words {
  words.group_by(word => word.letter).values().map(group => group[0])
}

test "a link is adopted exactly when it makes no cycle" (pairs: List<(Letter, Letter)>) {
  var ranking = Ranking.new([0, 1, 2, 3, 4, 5]), adopted = List<Link>()
  for (first, second) in pairs.filter(pair => pair.0 != pair.1) {
    link = Link { earlier: Int(first), later: Int(second), votes: 1 }
    reached = graph.reachable([link.later], from => {
      adopted.filter(other => other.earlier == from).map(other => other.later)
    })

    is_adopted = ranking.adopt(link)
    expect is_adopted == not reached.has(link.earlier)
    if is_adopted { adopted.push(link) }
    expect adopted.all(other => ranking.position[other.earlier] < ranking.position[other.later])
  }
}
