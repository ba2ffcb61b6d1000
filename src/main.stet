// strandmap [FILE] [--title TEXT]
import cli
import io
import system
import ./panel
import ./picture

// Draws plant varieties as strands through shared DNA segments, in SVG. Each line of FILE, or of
// standard input, is one variety, as in "Ler-0: A C- B- D", where a - marks a segment that's read
// backward.
data Options {
  file: cli.FileOrDash?,
  title: Text = "Plant genome strand map",  // the heading above the map
}

Options is cli.Cli { file as "FILE", title as "-t --title TEXT" }

fn report(exit_code: u8, message: Str) -> u8 {
  io.report(exit_code, "strandmap: {system.unquoted_line(message)}")
}

fn main() -> u8 {
  options = cli.read<Options>("strandmap") catch e { return cli.report(e) }
  source = if options.file is some(file) { file.path() } else { none }

  input = io.reader_or_stdin(source).read_all() catch e { return report(2, "{e}") }
  described = panel.parse(input) catch e { return report(1, e.message()) }
  svg = picture.draw(described, options.title).xml()
  io.with_stdout(add => add(svg)) catch e { return report(3, "can't write the map: {e}") }
  0
}
