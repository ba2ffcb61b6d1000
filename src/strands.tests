import ./panel

// The varieties on each strand, as in "x y; z".
fn sharing(text: Str) -> Text {
  gathered = gather(panel.parse(text).varieties)
  gathered.map(strand => strand.varieties.map(variety => variety.name).join(" ")).join("; ")
}

test sharing {
  "x: A B\ny: A\nz: A+,B+" => "x z; y"
  "x: A B\ny: A B-"        => "x; y"
  "x: A B\ny: A B B"       => "x; y"
  "x: A B\ny: B A"         => "x; y"
  "x: A B\ny: B- A-"       => "x; y"
}

fn flipped(text: Str) -> Text {
  described = panel.parse(text)
  var names = List<Text>()
  for segment, is_flipped in flips(described.segment_names.size, described.varieties) {
    if is_flipped { names.push(described.segment_names[segment]) }
  }

  names.join(" ")
}

test flipped {
  "x: A B-"                   => "B"
  "x: A B-\ny: A B"           => ""   // A tie isn't a majority.
  "x: A B-\ny: A B-\nz: A- B" => "B"  // Varieties that share a strand each count.
  "x: A- A- A-\ny: A\nz: A"   => "A"  // So does each repeat.
  "x: A A A\ny: A-\nz: B A-"  => ""
}
