// The route of a list, as the gaps that it stops at. Each segment has a column of its own, in the
// order A, B, C, D, F, and F is flipped. A ~ is a detour.
fn route(list: Str) -> Text {
  described = panel.parse("all: A B C D F\nx: {list}")
  runs = thread(described.varieties[1].passes, [0, 1, 2, 3, 4], [false, false, false, false, true])
  var text = "{runs[0].from}"
  for run in runs {
    name = if run.through is some(segment) { described.segment_names[segment] } else { "~" }
    text.add(" {name} {run.to}")
  }

  text
}

test route {
  "A B C"     => "0 A 1 B 2 C 3"
  "A D"       => "0 A 1 ~ 3 D 4"
  "A B B C"   => "0 A 1 B 2 ~ 1 B 2 C 3"
  "A C- B- D" => "0 A 1 ~ 3 C 2 B 1 ~ 3 D 4"
  "B B-"      => "1 B 2 B 1"
  "D F-"      => "3 D 4 F 5"
  "D F"       => "3 D 4 ~ 5 F 4"
}
