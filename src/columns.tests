import ./ordering { order_of }
import ./samples { SmallPanel }

fn columns_of(described: panel.Panel) -> List<Int> {
  assign(order_of(described), strands.gather(described.varieties))
}

// The columns from left to right, with a / between stacked segments.
fn stacked(text: Str) -> Text {
  described = panel.parse(text)
  var stacks = List<List<Text>>()
  for segment, column in columns_of(described) {
    stacks.grow_to(max(stacks.size, column + 1), [])
    stacks[column].push(described.segment_names[segment])
  }

  stacks.map(names => names.join("/")).join(" ")
}

test stacked {
  "x: A B D\ny: A C D"                        => "A B/C D"
  "x: A B D\ny: A C D\nz: A B C D"            => "A B C D"
  "x: A B C D\ny: A X Y D"                    => "A B/X C/Y D"
  "x: A B C D\ny: X Y D"                      => "A B/X C/Y D"
  "x: A B C D\ny: A X"                        => "A B/X C D"
  "x: A B C D E\ny: A B C D E\nz: A D- X- B-" => "A B C/X D E"
  "x: A B\ny: X Y"                            => "A/X B/Y"
}

test "the columns start at 0 and none is empty" (small: SmallPanel) {
  used = Set.of(columns_of(panel.parse(small.file()))).keys().sorted()
  expect used == List.filled_by(used.size, column => column)
}

test "each variety's segments keep the order that was found" (small: SmallPanel) {
  described = panel.parse(small.file())
  (found, assigned) = (order_of(described), columns_of(described))
  for variety in described.varieties {
    carried = found.filter(segment => variety.passes.any(pass => pass.segment == segment))
    expect carried.map(segment => assigned[segment]).is_sorted()
  }
}
