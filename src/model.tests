// A slow, plain version of the report, written from its rules in NOTES.md. It works on words such as
// "B-", and shares no code with the program.

// Step 1. Each pair is a position in the reference and one in the variety.
pub fn matches(reference: [Text], variety: [Text]) -> List<(Int, Int)> {
  // most[i][j] is how many matches reference[i..] can make with variety[j..].
  var most = List.filled(reference.size + 1, List.filled(variety.size + 1, 0))
  for i in reverse 0..reference.size {
    for j in reverse 0..variety.size {
      with_both = if reference[i] == variety[j] { most[i + 1][j + 1] + 1 } else { 0 }
      most[i][j] = max(with_both, max(most[i + 1][j], most[i][j + 1]))
    }
  }

  var found = List<(Int, Int)>(), next = 0
  for i in 0..reference.size {
    for j in next..variety.size {
      if reference[i] == variety[j] and found.size + 1 + most[i + 1][j + 1] == most[0][0] {
        found.push((i, j))
        next = j + 1
        break
      }
    }
  }

  found
}
