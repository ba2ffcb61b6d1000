// strandmap [FILE] [--out FILE] [--title TEXT] [--short N] [--report [--reference NAME]]
import cli
import io
import system
import ./panel
import ./picture
import ./report
import ./shortening { Kept }

// Draws plant varieties as strands through shared DNA segments, in SVG. Each line of FILE, or of
// standard input, is one variety, as in "Ler-0: A C- B- D", where a - marks a segment that's read
// backward.
data Options {
  file: cli.FileOrDash?,
  out: cli.FileOrDash?,                     // save the map or report here, and don't print it
  title: Text = "Plant genome strand map",  // the heading above the map
  short: Kept?,                             // cut segments' names to their last N characters
  report: Bool,                             // give a table of who shares each change, and no map
  reference: Text?,                         // the variety that the report compares the others with
} where report or reference is none, "--reference needs --report"

Options is cli.Cli {
  file as "FILE",
  out as "-o --out FILE",
  title as "-t --title TEXT",
  short as "--short N",
  reference as "--reference NAME"
}

// `origin` is the file that the bytes came from, if there is one.
type Input { bytes: List<u8>, origin: io.Stat? }

fn read_input(source: Path?) -> Input {
  if source is some(path) {
    return Input { bytes: io.reader(path).read_all(), origin: io.stat(path) }
  }

  if io.open_stdin() is some(file) { return Input { bytes: file.read_all(), origin: file.stat() } }
  Input { bytes: io.read_stdin(), origin: none }
}

fn would_overwrite(input: Input, out: Path?) -> Bool {
  path = out else return false
  target = io.stat(path) else return false
  if target.kind is not :file { return false }
  if input.origin is some(origin) and target.is_same_file(origin) { return true }

  // Any other input may still have been taken from that file, so go by what's in it.
  share_a_line(input.bytes, io.read(path))
}

fn share_a_line(first: [u8], second: [u8]) -> Bool {
  known = Set.of(panel.lines(first).map(line => copy line.trim()))
  panel.lines(second).any(line => not line.trim().is_empty() and known.has(line.trim()))
}

fn path_of(file: cli.FileOrDash?) -> Path? { (try file).path() }

fn refuse(exit_code: u8, message: Str) -> u8 {
  io.report(exit_code, "strandmap: {system.unquoted_line(message)}")
}

fn main() -> u8 {
  // Only the map or report is written. Its file isn't the input, and the input had no mistake.
  claim before io.save_or_print(target, _) {
    would_overwrite(out: target) returned false and panel.parse returned _
  }

  claim never uses files except [files.read, io.save_or_print]

  options = cli.read<Options>("strandmap") catch e { return cli.report(e) }
  input = read_input(path_of(options.file)) catch e { return refuse(2, "{e}") }

  product = if options.report { "report" } else { "map" }
  out = path_of(options.out)
  is_input = would_overwrite(input, out) catch e {
    return refuse(3, "can't write the {product}: {e}")
  }

  if is_input {
    return refuse(2, "--out names the input, which the {product} would overwrite")
  }

  described = panel.parse(input.bytes) catch e { return refuse(1, e.message()) }
  output = if options.report {
    reference = report.find_reference(described.varieties, options.reference)
      else return refuse(2, "there's no variety called '{options.reference else ""}'")

    report.write(described, reference, options.short)
  } else {
    picture.draw(described, options.title, options.short).xml()
  }

  io.save_or_print(out, add => add(output)) catch e {
    return refuse(3, "can't write the {product}: {e}")
  }

  0
}
