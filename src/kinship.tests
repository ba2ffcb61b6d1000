import ./samples { Lists }

fn top_to_bottom(gathered: [Strand]) -> List<Int> {
  Arrangement { upper, lower } = arrange(gathered)
  upper + lower
}

fn arranged(text: Str) -> Text {
  gathered = strands.gather(panel.parse(text).varieties)
  top_to_bottom(gathered).map(index => copy gathered[index].varieties[0].name).join(" ")
}

test "strands that share a rearrangement are neighbors, around the plain one" {
  text = """
    plain: A B C D E F G H
    invert1: A C- B- D E F G H
    skip1: A B C D F G H
    invert2: A C- B- D E F H
    skip2: A B C D F G H H
    """
  expect arranged(text) == "invert2 invert1 plain skip1 skip2"
}

test "a rearrangement is the same from either end" {
  text = "x: A C D\nplain: A B C D\nother: A B C\nmore: A B C D D\ny: D- C- A-"
  expect arranged(text).contains("x y")
}

test "every strand gets one place" (lists: Lists) {
  gathered = strands.gather(panel.parse(samples.file(lists)).varieties)
  expect top_to_bottom(gathered).sorted() == List.filled_by(gathered.size, index => index)
}
