// strandmap [FILE] [--out FILE] [--title TEXT]
import cli
import io
import system
import ./panel
import ./picture

// Draws plant varieties as strands through shared DNA segments, in SVG. Each line of FILE, or of
// standard input, is one variety, as in "Ler-0: A C- B- D", where a - marks a segment that's read
// backward.
data Options {
  file: cli.FileOrDash?,
  out: cli.FileOrDash?,                     // save the map here, and don't print it
  title: Text = "Plant genome strand map",  // the heading above the map
}

Options is cli.Cli {
  file as "FILE", out as "-o --out FILE", title as "-t --title TEXT"
}

// `origin` is the file that the bytes came from, if there is one.
type Input { bytes: List<u8>, origin: io.Stat? }

fn read_input(source: Path?) -> Input {
  if source is some(path) {
    return Input { bytes: io.reader(path).read_all(), origin: io.stat(path) }
  }

  if io.open_stdin() is some(file) { return Input { bytes: file.read_all(), origin: file.stat() } }
  Input { bytes: io.read_stdin(), origin: none }
}

fn would_overwrite(input: Input, out: Path?) -> Bool {
  path = out else return false
  target = io.stat(path) else return false
  if target.kind is not :file { return false }
  if input.origin is some(origin) and origin.kind is :file { return target.is_same_file(origin) }

  // A pipe doesn't say which file it came from, so go by what's in it.
  share_a_line(input.bytes, io.read(path))
}

fn share_a_line(first: [u8], second: [u8]) -> Bool {
  known = Set.of(panel.lines(first).map(line => copy line.trim()))
  panel.lines(second).any(line => not line.trim().is_empty() and known.has(line.trim()))
}

fn path_of(file: cli.FileOrDash?) -> Path? { (try file).path() }

fn report(exit_code: u8, message: Str) -> u8 {
  io.report(exit_code, "strandmap: {system.unquoted_line(message)}")
}

fn main() -> u8 {
  // The map is the only thing written. Its file isn't the input, and the input had no mistake.
  claim before io.save_or_print(target, _) {
    would_overwrite(out: target) returned false and panel.parse returned _
  }

  claim never uses files except [files.read, io.save_or_print]

  options = cli.read<Options>("strandmap") catch e { return cli.report(e) }
  input = read_input(path_of(options.file)) catch e { return report(2, "{e}") }

  out = path_of(options.out)
  is_input = would_overwrite(input, out) catch e { return report(3, "can't write the map: {e}") }
  if is_input {
    return report(2, "--out names the input, which the map would overwrite")
  }

  described = panel.parse(input.bytes) catch e { return report(1, e.message()) }
  svg = picture.draw(described, options.title).xml()
  io.save_or_print(out, add => add(svg)) catch e { return report(3, "can't write the map: {e}") }
  0
}
