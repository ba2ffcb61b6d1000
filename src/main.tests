// These tests run the real main on a simulated machine.
import random
import server/scenarios { CommandResult, check_all_or_nothing, read_file, run_command, write_file }
import ./reader
import ./samples { Lists }
import ./tables { table_of }

const sample = "# Two varieties\nCol-0: A B+ C D\nLer-0: A, C-, B-, D, D\n"

fn with_tool(scene: fn()) {
  scenarios.run(main, autostart: false, files: [("in", sample)], scene)
}

test "reads a file or standard input" with scenarios {
  with_tool(() => {
    expected = CommandResult {
      stdout: picture.draw(panel.parse(sample), "Plant genome strand map").xml(),
    }

    expect run_command("in") == expected
    expect run_command("", input: sample) == expected
    expect run_command("-", input: sample) == expected
  })
}

test "the title can be chosen" with scenarios {
  with_tool(() => {
    expect run_command("in --title R&D").stdout.contains(">R&amp;D</text>")
  })
}

test "--out saves what would have been printed" with scenarios {
  with_tool(() => {
    expect run_command("in --out map.svg") == CommandResult {}
    expect read_file("map.svg") == run_command("in -o -").stdout
  })
}

test "a refused run leaves the input and an earlier map alone" with scenarios {
  with_tool(() => {
    message = "strandmap: --out names the input, which the map would overwrite\n"
    expect run_command("in -o ./in") == CommandResult { exit_code: 2, stderr: message }
    expect read_file("in") == sample

    write_file("map.svg", "earlier")
    expect run_command("-o map.svg", input: "x").exit_code == 1
    expect read_file("map.svg") == "earlier"
  })
}

test "a file that's piped in isn't overwritten" with scenarios {
  with_tool(() => {
    expect run_command("-o in", input: sample).exit_code == 2
    expect read_file("in") == sample
  })
}

test "a file isn't overwritten when the input is an extract from it" with scenarios {
  with_tool(() => {
    whole = "Col-0: A B C\nLer-0: A B- C\nCvi-0: A C\n"
    write_file("panel.txt", whole)
    write_file("some.txt", "Col-0: A B C\nCvi-0: A C\n")
    stderr = "strandmap: --out names the input, which the map would overwrite\n"
    expect run_command("some.txt --out panel.txt") == CommandResult { exit_code: 2, stderr }
    expect read_file("panel.txt") == whole
  })
}

// What may be done to a file on its way in.
type Filter = unchanged | some_lines | reordered | joined_to_another | one_line_in_another

fn filtered(lines: [Str], filter: Filter, edit rng: random.Rng) -> Text {
  var kept = lines.map(line => "{line}")
  match filter {
    :unchanged => {}
    :some_lines => kept = samples.thinned(kept, edit rng)
    :reordered => rng.shuffle(edit kept)
    :joined_to_another => kept.insert(0, "other: A B")
    :one_line_in_another => kept = ["other: A B", "", copy kept[rng.below(kept.size)], "last: B"]
  }

  kept.join("\n")
}

test "however its lines arrive, a panel is never replaced, but an earlier map or report is" (
  lists: Lists,
  filter: Filter,
  is_from_windows: Bool,
  is_piped: Bool,
  is_report: Bool,
  seed: u64,
) with scenarios {
  var rng = random.new(seed)
  plain = samples.file(lists)
  file = if is_from_windows { "\u{feff}{plain.replace("\n", "\r\n")}" } else { plain }
  extract = filtered(plain.lines(), filter, edit rng)
  (source, input) = if is_piped { ("", extract[..]) } else { ("extract", "") }
  options = if is_report { "--report" } else { "" }
  with_tool(() => {
    write_file("in", file)
    write_file("extract", extract)
    expect run_command("{source} {options} -o in", input).exit_code == 2
    expect read_file("in") == file

    expect run_command("in {options} -o saved") == CommandResult {}
    expect run_command("{source} {options} -o saved", input) == CommandResult {}
    expect read_file("saved") == run_command("{source} {options}", input).stdout
  })
}

test "whatever fails, the map is saved whole or not at all" with scenarios {
  with_tool(() => {
    write_file("map.svg", "earlier")
    check_all_or_nothing("in -o map.svg")
  })
}

test "each failure has its message and exit code" with scenarios {
  with_tool(() => {
    expect run_command("", input: "x: A\ny:")
      == CommandResult { exit_code: 1, stderr: "strandmap: line 2: 'y' has no segments\n" }
    expect run_command("x")
      == CommandResult { exit_code: 2, stderr: "strandmap: \"x\": no such file or folder\n" }
    expect run_command("in -o missing/map.svg").exit_code == 3
    expect run_command("--wrong").exit_code == 2
  })
}

const sample_rows = """
  Col-0 | 1 | A | inversion | B C | C- B- | 1 | Ler-0
  Col-0 | 4 | D | repeat    | -   | D     | 1 | Ler-0
  """

test "--report gives a table in place of the map, and ignores the title" with scenarios {
  with_tool(() => {
    expect run_command("in --report") == CommandResult { stdout: table_of(sample_rows) }
    expect run_command("--report --title Ignored", input: "x: A B- A\ny: A+, B-, A\n")
      == CommandResult { stdout: table_of("") }
  })
}

test "--reference names the variety to compare with" with scenarios {
  with_tool(() => {
    input = "Ler-0: A C- B- D\nCvi-0: A C- B- D\nCol 0: A+ B C D\nBur-0: D- C- B- A-\n"
    rows = """
      Col 0 | 0 | - | inversion | A B C D | D- C- B- A- | 1 | Bur-0
      Col 0 | 1 | A | inversion | B C     | C- B-       | 2 | Ler-0:Cvi-0
      """
    expect run_command("--report --reference 'Col  0'", input)
      == CommandResult { stdout: table_of(rows) }
  })
}

test "a refused report has its message and exit code, and leaves an earlier one alone"
    with scenarios {
  with_tool(() => {
    write_file("table", "earlier")
    expect run_command("in --report --reference col-0 -o table")
      == CommandResult { exit_code: 2, stderr: "strandmap: there's no variety called 'col-0'\n" }
    expect run_command("--report --reference z -o table", input: "x: A\ny:")
      == CommandResult { exit_code: 1, stderr: "strandmap: line 2: 'y' has no segments\n" }

    alone = run_command("in --reference Col-0 -o table")
    expect alone.exit_code == 2 and alone.stderr.contains("--reference needs --report")
    expect read_file("table") == "earlier"

    unsaved = run_command("in --report -o missing/table")
    expect unsaved.exit_code == 3 and unsaved.stderr.contains("can't write the report")
  })
}

test "a report replaces an earlier one, but never the input" with scenarios {
  with_tool(() => {
    stderr = "strandmap: --out names the input, which the report would overwrite\n"
    expect run_command("in --report --out in") == CommandResult { exit_code: 2, stderr }
    expect run_command("--report --out in", input: sample) == CommandResult { exit_code: 2, stderr }
    expect read_file("in") == sample

    expect run_command("in --report --reference Ler-0 --out table") == CommandResult {}
    expect run_command("--report --out table", input: sample) == CommandResult {}
    expect read_file("table") == table_of(sample_rows)
  })
}

test "whatever fails, the report is saved whole or not at all" with scenarios {
  with_tool(() => {
    write_file("table", "earlier")
    check_all_or_nothing("in --report -o table")
  })
}

test "a missing colon or newline is refused, though the line has another colon" with scenarios {
  with_tool(() => {
    message =
      "a variety's name needs a colon and a space after it, since the line has another colon"
    expect run_command("--report", input: "a: chr1:1-5 chr1:6-9\nb chr1:1-5 chr1:6-9\n")
      == CommandResult { exit_code: 1, stderr: "strandmap: line 2: {message}\n" }
    expect run_command("", input: "# two files, joined\nc:A,B\na:A,Bb:B,A\n")
      == CommandResult { exit_code: 1, stderr: "strandmap: line 3: {message}\n" }
  })
}

test "a name's colon needs no space if any other is in a comment" with scenarios {
  with_tool(() => {
    input = "a:A,B # from chr1:1-9\nb: A chr1:1-5 B\nc:\tA,chr1:1-5,B\nd:A B\n"
    expect run_command("--report", input)
      == CommandResult { stdout: table_of("a | 1 | A | insertion | - | chr1:1-5 | 2 | b:c") }
  })
}

test "a name is one name however its accent is stored, and is shown as it's first written"
    with scenarios {
  with_tool(() => {
    input = """
      b: A cafe\u{301} C
      Jos\u{e9}: A caf\u{e9} C
      c: A caf\u{e9}- C
      d: A cafe\u{301}- C
      e: A cafe C
      """
    rows = """
      Jos\u{e9} | 1 | A | inversion          | cafe\u{301} | cafe\u{301}- | 2 | c:d
      Jos\u{e9} | 1 | A | deletion+insertion | cafe\u{301} | cafe         | 1 | e
      """
    expect run_command("--report --reference Jose\u{301}", input)
      == CommandResult { stdout: table_of(rows) }

    alike = "a: A caf\u{e9} C\nb: A cafe\u{301} C\n"
    expect run_command("--report", input: alike) == CommandResult { stdout: table_of("") }
    expect reader.lines(run_command("", input: alike).stdout).size == 1
  })
}

test "a variety that's named with its accent stored both ways is named twice" with scenarios {
  with_tool(() => {
    stderr = "strandmap: line 3: there's already a variety called 'Jos\u{e9}'\n"
    expect run_command("", input: "Jos\u{e9}: A B\nJose: A B\nJose\u{301}: A B-\n")
      == CommandResult { exit_code: 1, stderr }
  })
}

const genes = """
  Chinese Spring: tel TraesCS1A02G000100 TraesCS1A02G000200 TraesCS1A02G000300 TraesCS1A02G000400
  Julius: tel TraesCS1A02G000100 TraesCS1A02G000200 TraesCS1A02G000300 TraesCS1A02G000400
  Norin 61: tel TraesCS1A02G000100 TraesCS1A02G000300- TraesCS1A02G000200- TraesCS1A02G000400
  Mace: tel TraesCS1A02G000200 TraesCS1A02G000300 TraesCS1A02G000400 TraesCS1A02G000400
  Lancer: tel TraesCS1A02G000100 TraesCS1A02G000300- TraesCS1A02G000200- TraesCS1A02G000400
  """

test "--short cuts the segments' names in a report" with scenarios {
  with_tool(() => {
    write_file("panel.txt", genes)
    rows = """
      Chinese Spring | 1 | tel     | deletion  | …000100         | -                 | 1 | Mace
      Chinese Spring | 2 | …000100 | inversion | …000200 …000300 | …000300- …000200- | 2 | Norin 61:Lancer
      Chinese Spring | 5 | …000400 | repeat    | -               | …000400           | 1 | Mace
      """
    expect run_command("panel.txt --report --short 6") == CommandResult { stdout: table_of(rows) }
  })
}

test "--short narrows a map, and leaves its title and varieties whole" with scenarios {
  with_tool(() => {
    write_file("panel.txt", genes)
    expect run_command("panel.txt --short 6 --out map.svg") == CommandResult {}
    svg = read_file("map.svg") else panic("the map was saved")
    expect reader.panes(svg).map(box => copy box.name)
      == ["tel", "…000100", "…000200", "…000300", "…000400"]
    expect reader.attribute(svg, "width")
      < reader.attribute(run_command("panel.txt").stdout, "width")
    expect svg.contains(">Plant genome strand map<") and svg.contains(">Norin 61, Lancer<")
  })
}

test "--short leaves a name whole if cutting it saves nothing, whatever its sign" with scenarios {
  with_tool(() => {
    input = """
      Landsberg erecta: FLC FRI1- PHYA2+ AT1G01010
      Columbia-0: FLC PHYA2- FRI1 AT1G01010
      Cape Verde Islands: FLC FRI1- PHYA2
      """
    rows = """
      Columbia-0 | 1 | FLC  | inversion | …YA2- FRI1 | FRI1- …YA2 | 2 | Landsberg erecta:Cape Verde Islands
      Columbia-0 | 3 | FRI1 | deletion  | …010       | -          | 1 | Cape Verde Islands
      """
    expect run_command("--report --short 3 --reference Columbia-0", input)
      == CommandResult { stdout: table_of(rows) }
  })
}

test "--short counts a letter with its accents as one character" with scenarios {
  with_tool(() => {
    input = "x: re\u{301}gion cafe\u{301} pre\u{301}fe\u{301}re\u{301} сегмент\n"
      + "y: re\u{301}gion сегмент-\n"
    rows = """
      x | 1 | …ion               | deletion  | cafe\u{301} …e\u{301}re\u{301} | -     | 1 | y
      x | 3 | …e\u{301}re\u{301} | inversion | …ент                           | …ент- | 1 | y
      """
    expect run_command("--report --short 3", input) == CommandResult { stdout: table_of(rows) }
  })
}

test "--short can keep just one character" with scenarios {
  with_tool(() => {
    input = """
      x: chr4:100-200 Col-0#1#chr5 scaffold_7
      y: chr4:100-200 scaffold_7 scaffold_7
      z: scaffold_7
      """
    rows = """
      x | 0 | -  | deletion | …0 …5 | -  | 1 | z
      x | 1 | …0 | deletion | …5    | -  | 1 | y
      x | 3 | …7 | repeat   | -     | …7 | 1 | y
      """
    expect run_command("--report --short 1", input) == CommandResult { stdout: table_of(rows) }
  })
}

test "--short only takes a whole number from 1 up" with scenarios {
  command = "{each("", "--report")} --short {each("0", "six", "-3", "2.5", "''", "")}"
  with_tool(() => {
    refused = run_command(command, input: "x: A B\n")
    expect refused.exit_code == 2 and refused.stdout == "" and refused.stderr.contains("--short")
  })
}

test "--short doesn't cut a name in a message about a mistake" with scenarios {
  with_tool(() => {
    input = "x: TraesCS1A02G000100 TraesCS1A02G000200\ny: TraesCS1A02G000100 TraesCS1A02G000200--\n"
    stderr = "strandmap: line 2: in 'TraesCS1A02G000200--', "
      + "expected a segment's name and then at most one + or -\n"
    expect run_command("--short 6", input) == CommandResult { exit_code: 1, stderr }
  })
}
