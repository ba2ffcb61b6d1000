import random
import ./model
import ./panel
import ./samples { list_of }

fn matched(reference: [Text], variety: [Text]) -> List<(Int, Int)> {
  // A list in a file can't be empty, so each begins with a pass that's then dropped.
  lists = panel.parse("r: _ {reference.join(" ")}\nv: _ {variety.join(" ")}").varieties
  found = longest(lists[0].passes[1..], lists[1].passes[1..])
  found.map(pair => (Int(pair.reference), Int(pair.variety)))
}

fn pairs(reference: Str, variety: Str) -> Text {
  found = matched(list_of(reference), list_of(variety))
  found.map(((i, j)) => "{i}={j}").join(" ")
}

test pairs {
  "A B C", "A B C"     => "0=0 1=1 2=2"
  "A B C", "A B- C"    => "0=0 2=2"
  "A B C", ""          => ""
  "", "A"              => ""
  "A B C", "B C A"     => "1=0 2=1"  // More matches beat an earlier one.
  "A B", "B A"         => "0=1"      // The reference's position comes before the variety's.
  "A B B", "X B"       => "1=1"      // So a common ending needn't be matched.
  "X B", "A B B"       => "1=1"
  "A B C D", "B C A D" => "1=0 2=1 3=3"
  "A B C D", "B C D A" => "1=0 2=1 3=2"
  "A B C D", "B A D C" => "0=1 2=3"
}

// Every list of up to `size` of these words.
fn all_lists(words: [Text], size: Int) -> List<List<Text>> {
  var lists: List<List<Text>> = [[]]
  if size == 0 { return lists }
  for rest in all_lists(words, size - 1) {
    for word in words { lists.push([word] + rest) }
  }

  lists
}

// Every way to pick some of the positions below `size`, in order.
fn all_picks(size: Int) -> List<List<Int>> {
  List.filled_by(
    1 << size,
    set => List.filled_by(size, at => at).filter(at => (set >> at) % 2 == 1),
  )
}

// Tries every matching, so it depends on no reasoning about ties.
fn best_of_all(reference: [Text], variety: [Text]) -> List<(Int, Int)> {
  var best = (0, List<Int>(), List<Int>())
  others = all_picks(variety.size)
  for ours in all_picks(reference.size) {
    for theirs in others {
      if ours.size == theirs.size and ours.map(i => reference[i]) == theirs.map(j => variety[j]) {
        if (-ours.size, ours, theirs) < best { best = (-ours.size, ours, theirs) }
      }
    }
  }

  List.filled_by(best.1.size, at => (best.1[at], best.2[at]))
}

test "it's the best of all matchings, for every two short lists" {
  lists = all_lists(["A", "A-", "B"], 4)
  for reference in lists {
    for variety in lists {
      best = best_of_all(reference, variety)
      expect matched(reference, variety) == best
      expect model.matches(reference, variety) == best
    }
  }
}

// Each list has a few stretches, which are runs of one segment, or draws from a few or from many.
// That gives full and empty words, and borrows that cross several of them.
fn long_list(edit rng: random.Rng) -> List<Text> {
  var words = List<Text>()
  for _ in 0..rng.between(1, 4) {
    (first, choices) = (rng.below(4), [1, 2, 4, 200][rng.below(4)])
    size = [1, 63, 64, 65, 128, rng.below(100)][rng.below(6)]
    for _ in 0..size { words.push("s{first + rng.below(choices)}") }
  }

  words
}

test "it agrees with the plain table on lists of several words" (seed: u64) {
  var rng = random.new(seed)
  (reference, variety) = (long_list(edit rng), long_list(edit rng))
  expect matched(reference, variety) == model.matches(reference, variety)
}
