// These tests run the real main on a simulated machine.
import random
import server/scenarios { CommandResult, check_all_or_nothing, read_file, run_command, write_file }
import ./samples { Lists }

const sample = "# Two varieties\nCol-0: A B+ C D\nLer-0: A, C-, B-, D, D\n"

fn with_tool(scene: fn()) {
  scenarios.run(main, autostart: false, files: [("in", sample)], scene)
}

test "reads a file or standard input" with scenarios {
  with_tool(() => {
    expected = CommandResult {
      stdout: picture.draw(panel.parse(sample), "Plant genome strand map").xml(),
    }

    expect run_command("in") == expected
    expect run_command("", input: sample) == expected
    expect run_command("-", input: sample) == expected
  })
}

test "the title can be chosen" with scenarios {
  with_tool(() => {
    expect run_command("in --title R&D").stdout.contains(">R&amp;D</text>")
  })
}

test "--out saves what would have been printed" with scenarios {
  with_tool(() => {
    expect run_command("in --out map.svg") == CommandResult {}
    expect read_file("map.svg") == run_command("in -o -").stdout
  })
}

test "a refused run leaves the input and an earlier map alone" with scenarios {
  with_tool(() => {
    message = "strandmap: --out names the input, which the map would overwrite\n"
    expect run_command("in -o ./in") == CommandResult { exit_code: 2, stderr: message }
    expect read_file("in") == sample

    write_file("map.svg", "earlier")
    expect run_command("-o map.svg", input: "x").exit_code == 1
    expect read_file("map.svg") == "earlier"
  })
}

test "a file that's piped in isn't overwritten" with scenarios {
  with_tool(() => {
    expect run_command("-o in", input: sample).exit_code == 2
    expect read_file("in") == sample
  })
}

// What a pipeline may do to a file on its way in.
type Filter = unchanged | some_lines | reordered | joined_to_another

fn filtered(lines: [Str], filter: Filter, edit rng: random.Rng) -> Text {
  var kept = lines.map(line => "{line}")
  match filter {
    :unchanged => {}
    :some_lines => kept = samples.thinned(kept, edit rng)
    :reordered => rng.shuffle(edit kept)
    :joined_to_another => kept.insert(0, "other: A B")
  }

  kept.join("\n")
}

test "a pipeline never replaces the file that it read, but does replace its earlier map" (
  lists: Lists,
  filter: Filter,
  is_from_windows: Bool,
  seed: u64,
) with scenarios {
  var rng = random.new(seed)
  plain = samples.file(lists)
  file = if is_from_windows { "\u{feff}{plain.replace("\n", "\r\n")}" } else { plain }
  piped = filtered(plain.lines(), filter, edit rng)
  with_tool(() => {
    write_file("in", file)
    expect run_command("-o in", input: piped).exit_code == 2
    expect read_file("in") == file

    expect run_command("in -o map.svg") == CommandResult {}
    expect run_command("-o map.svg", input: piped) == CommandResult {}
    expect read_file("map.svg") == run_command("", input: piped).stdout
  })
}

test "whatever fails, the map is saved whole or not at all" with scenarios {
  with_tool(() => {
    write_file("map.svg", "earlier")
    check_all_or_nothing("in -o map.svg")
  })
}

test "each failure has its message and exit code" with scenarios {
  with_tool(() => {
    expect run_command("", input: "x: A\ny:")
      == CommandResult { exit_code: 1, stderr: "strandmap: line 2: 'y' has no segments\n" }
    expect run_command("x")
      == CommandResult { exit_code: 2, stderr: "strandmap: \"x\": no such file or folder\n" }
    expect run_command("in -o missing/map.svg").exit_code == 3
    expect run_command("--wrong").exit_code == 2
  })
}

const headings = "reference\tposition\tafter\tkind\tfrom\tto\tcount\tvarieties\n"

const sample_report = headings
  + "Col-0\t1\tA\tinversion\tB C\tC- B-\t1\tLer-0\n"
  + "Col-0\t4\tD\trepeat\t-\tD\t1\tLer-0\n"

test "--report gives a table in place of the map, and ignores the title" with scenarios {
  with_tool(() => {
    expect run_command("in --report") == CommandResult { stdout: sample_report }
    expect run_command("--report --title Ignored", input: "x: A B- A\ny: A+, B-, A\n")
      == CommandResult { stdout: headings }
  })
}

test "--reference names the variety to compare with" with scenarios {
  with_tool(() => {
    input = "Ler-0: A C- B- D\nCvi-0: A C- B- D\nCol 0: A+ B C D\nBur-0: D- C- B- A-\n"
    stdout = headings
      + "Col 0\t0\t-\tinversion\tA B C D\tD- C- B- A-\t1\tBur-0\n"
      + "Col 0\t1\tA\tinversion\tB C\tC- B-\t2\tLer-0:Cvi-0\n"
    expect run_command("--report --reference 'Col  0'", input) == CommandResult { stdout }
  })
}

test "a refused report has its message and exit code, and leaves an earlier one alone"
    with scenarios {
  with_tool(() => {
    write_file("table", "earlier")
    expect run_command("in --report --reference col-0 -o table")
      == CommandResult { exit_code: 2, stderr: "strandmap: there's no variety called 'col-0'\n" }
    expect run_command("--report --reference z -o table", input: "x: A\ny:")
      == CommandResult { exit_code: 1, stderr: "strandmap: line 2: 'y' has no segments\n" }

    alone = run_command("in --reference Col-0 -o table")
    expect alone.exit_code == 2 and alone.stderr.contains("--reference needs --report")
    expect read_file("table") == "earlier"

    unsaved = run_command("in --report -o missing/table")
    expect unsaved.exit_code == 3 and unsaved.stderr.contains("can't write the report")
  })
}

test "a report replaces an earlier one, but never the input" with scenarios {
  with_tool(() => {
    stderr = "strandmap: --out names the input, which the report would overwrite\n"
    expect run_command("in --report --out in") == CommandResult { exit_code: 2, stderr }
    expect run_command("--report --out in", input: sample) == CommandResult { exit_code: 2, stderr }
    expect read_file("in") == sample

    expect run_command("in --report --reference Ler-0 --out table") == CommandResult {}
    expect run_command("--report --out table", input: sample) == CommandResult {}
    expect read_file("table") == sample_report
  })
}

test "whatever fails, the report is saved whole or not at all" with scenarios {
  with_tool(() => {
    write_file("table", "earlier")
    check_all_or_nothing("in --report -o table")
  })
}
