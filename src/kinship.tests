import random
import ./samples { SmallPanel }

fn top_to_bottom(gathered: [Strand]) -> List<Int> {
  Arrangement { upper, lower } = arrange(gathered)
  upper + lower
}

fn arranged(text: Str) -> Text {
  gathered = strands.gather(panel.parse(text).varieties)
  top_to_bottom(gathered).map(index => copy gathered[index].varieties[0].name).join(" ")
}

test "strands that share a rearrangement are neighbors, around the plain one" {
  text = """
    plain: A B C D E F G H
    invert1: A C- B- D E F G H
    skip1: A B C D F G H
    invert2: A C- B- D E F H
    skip2: A B C D F G H H
    """
  expect arranged(text) == "invert2 invert1 plain skip1 skip2"
}

test "a rearrangement is the same from either end" {
  text = "x: A C D\nplain: A B C D\nother: A B C\nmore: A B C D D\ny: D- C- A-"
  expect arranged(text).contains("x y")
}

type Place = start | middle | end

test "strands that share only a loss are neighbors, wherever it is" (place: Place, seed: u64) {
  var rng = random.new(seed)
  (count, lost) = (rng.between(5, 12), List.filled_by(rng.between(1, 3), at => "lost{at}"))
  loser_count = rng.between(2, count / 2)
  var lines = List.filled_by(count, index => {
    // Each has an inversion of its own, and some are written from the other end.
    var words =
      List.filled_by(2 * count + 1, at => "s{at}{if at == 2 * index + 1 { "-" } else { "" }}")
    (name, kept) = if index < loser_count { ("loser", lost[..0]) } else { ("keeper", lost[..]) }
    words = match place {
      :start => kept + words
      :middle => words + kept + ["last"]
      :end => words + kept
    }

    if rng.below(4) == 0 { words = samples.turned(words) }
    "{name}{index}: {words.join(" ")}"
  })

  rng.shuffle(edit lines)
  is_loser = arranged(lines.join("\n")).words().map(name => name.starts_with("loser"))
  expect is_loser.chunks_by(it => it).count(run => run[0]) == 1
}

// The cap is turned at the end, so that it's the same from either end.
test "a change at an end counts as it would with a segment beyond it" (
  small: SmallPanel,
  copies: u8,
) {
  lists = small.lists()
  file = samples.file(lists + lists.first_items(copies % 4))
  expect arranged(file) == arranged(file.replace(":", ": cap").replace("\n", " cap-\n"))
}

test "every strand gets one place" (small: SmallPanel) {
  gathered = strands.gather(panel.parse(small.file()).varieties)
  expect top_to_bottom(gathered).sorted() == List.filled_by(gathered.size, index => index)
}
