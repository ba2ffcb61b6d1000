import random
import ./model
import ./panel
import ./samples { SmallList, after_changes_of_any_size, segment_of }

// Each change as in "1 inversion: B C > C- B-", by position.
fn found(reference: Str, variety: Str) -> Text {
  described = panel.parse("r: {reference}\nv: {variety}")
  names = described.segment_names
  changes = find(described.varieties[0].passes, described.varieties[1].passes)
  lines = changes.sorted_by(change => (change.position, change.from.size)).map(change => {
    kind = change.kind.map(word => word.name).join("+")
    line(change.position, kind, panel.spell(change.from, names), panel.spell(change.to, names))
  })

  lines.join("; ")
}

fn line(position: Int, kind: Str, from: Str, to: Str) -> Text {
  "{position} {kind}: {from} > {to}".words().list().join(" ")
}

test found {
  "A B C", "A B C"           => ""
  "A B C", "A C"             => "1 deletion: B >"
  "A B C", "A B C X"         => "3 insertion: > X"
  "A B C", "X"               => "0 deletion+insertion: A B C > X"
  "A B C", "A B B C"         => "2 repeat: > B"
  "A B C", "A B C A-"        => "3 repeat: > A-"
  "A B C", "B C A-"          => "0 move: A >; 3 move: > A-"

  // The words go by the whole lists, so a segment that's moved and repeated earns both.
  "A B C", "B C A A"         => "0 move: A >; 3 repeat: > A A"
  "A A B C D", "B C D A"     => "0 deletion: A A >; 5 move: > A"

  "A B C D", "A C- B- D"     => "1 inversion: B C > C- B-"
  "A B C D", "A B- C- D"     => "1 inversion: B > B-; 2 inversion: C > C-"
  "A B C", "X C- B- A- Y"    => "0 insertion: > X; 0 inversion: A B C > C- B- A-; 3 insertion: > Y"
  "A B", "B- Y X- A-"        => "0 inversion: A B > B- A-; 1 insertion: > X Y-"
  "A B C", "C- A-"           => "0 inversion: A B C > C- B- A-; 1 deletion: B >"
  "A B C", "A- X C-"         => "0 inversion: A > A-; 1 deletion+insertion: B > X; 2 inversion: C > C-"
  "A", "A- A-"               => "0 repeat: > A-; 0 inversion: A > A-"
  "A B C D E", "A D- C B- E" => "1 move: B > D-; 3 move: D > B-"
}

fn expect_as_model(reference: [Text], variety: [Text]) {
  changes = model.changes(reference, variety)
  lines = changes.sorted_by(change => (change.position, change.from.size)).map(change => {
    line(change.position, change.kind, change.from.join(" "), change.to.join(" "))
  })

  expect found(reference.join(" "), variety.join(" ")) == lines.join("; ")
}

test "it agrees with the model on lists with many repeats" (
  reference: SmallList,
  variety: SmallList,
) {
  expect_as_model(reference.words(), variety.words())
}

test "it agrees with the model on rearranged lists" (seed: u64) {
  var rng = random.new(seed)
  ancestor = samples.any_list(edit rng)
  reference = if rng.below(2) == 0 {
    ancestor
  } else {
    after_changes_of_any_size(ancestor, edit rng)
  }

  expect_as_model(reference, after_changes_of_any_size(reference, edit rng))
}

// No pass matches until the variety is turned, so the whole of each list is one gap.
test "it agrees with the model on a gap that's full of inversions" (seed: u64) {
  var rng = random.new(seed)
  reference = List.filled_by(rng.between(1, 30), at => "s{at + rng.below(3)}")
  variety = after_changes_of_any_size(reference, edit rng).map(word => "{segment_of(word)}-")
  expect_as_model(reference, variety)
}

test "a long row of inversions doesn't take quadratic time" {
  reference = List.filled_by(50_000, segment => Pass { segment, direction: :forward })
  variety = reference.map(pass => Pass { ..pass, direction: :backward })
  expect find(reference, variety).count(change => change.kind == [:inversion]) == 50_000
}

// What the changes make of "A B C D". Each is written as in "1 inversion: B C > C- B-".
fn made(text: Str) -> Text {
  described = panel.parse("r: A B C D\nothers: X Y")
  changes = text.split(';').map(written => {
    (head, some(body)) = written.cut(':') else panic("a change has a colon")
    (from, some(to)) = body.cut('>') else panic("a change has an arrow")
    [position, kind] = head.words().list() else panic("a change has a position and a kind")
    Change {
      position: position.to_int() else panic("a position is a number"),
      kind: [Word.from_name(kind) else panic("the kind is one word")],
      from: passes_in(from),
      to: passes_in(to),
    }
  })

  list = applied(changes, described.varieties[0].passes) else return "no fit"
  panel.spell(list, described.segment_names)
}

fn passes_in(text: Str) -> List<Pass> {
  copy panel.parse("r: A B C D X Y {text}").varieties[0].passes[6..]
}

test made {
  "3 deletion: D >; 0 insertion: > X"             => "X A B C"
  "1 inversion: B C > C- B-; 2 insertion: > X Y-" => "A C- Y X- B- D"
  "1 inversion: B C > C- B-; 1 insertion: > X; 3 insertion: > Y" => "A X C- B- Y D"
  "1 inversion: B C D > D- C- B-; 0 deletion: A >; 2 deletion: C >" => "D- B-"
  "1 inversion: B > B-; 2 inversion: C > C-"      => "A B- C- D"

  // The check has to refuse a wrong account too.
  "0 deletion: B >"                               => "no fit"
  "4 deletion: D >"                               => "no fit"
  "0 deletion: A B >; 1 deletion: B >"            => "no fit"
  "1 inversion: B C > B- C-"                      => "no fit"
  "1 inversion: B C > C- B-; 1 deletion: B >"     => "no fit"
}
