// The text around the map: a heading above it, and a key below.
import markup
import unicode/wrapping
import ./style

// A part of the page, drawn with its top left corner at 0, 0.
pub data Section { width: Int, height: Int, markup: Html }

// A strand whose label had no room for all of its names.
pub data Roster { color: Text, names: Text }

const title_size = 18
const line_height = 22
const text_x = 58
const roster_width = 600.0

pub fn heading(title: Str, summary: Str) -> Section {
  Section {
    width: max(style.text_width(title, title_size), style.text_width(summary, style.font_size)),
    height: 38,
    markup: """
      <text y="16" font-size="{title_size}" font-weight="bold">{title}</text>
      <text y="35" fill="{style.segment_ink}">{summary}</text>

      """,
  }
}

// The conventions that a map may use. The key only explains those that it does.
pub table Symbol | meaning: Str {
  strand         | "A variety runs from its dot to its arrowhead, and has only the boxes that it enters."
  shared         | "A thick strand is several varieties whose whole lists match."
  segment        | "Following a box's arrow reads the segment forward. Going against it reads backward."
  flipped        | "This segment is flipped, because most passes through it run backward."
  reversed       | "Three arrows mark a reversed pass, which crosses its segment from right to left."
}

fn Symbol.sample(self) -> Html {
  (ink, amber) = (style.segment_ink, style.flipped_ink)
  match self {
    :strand => """
      <path d="M6 0 H36" stroke="{ink}" stroke-width="8"/><circle cx="6" r="6" fill="{ink}"/><path d="M35 -7 v14 l12 -7 z" fill="{ink}"/>
      """
    :shared => """
      <path d="M0 0 H46" stroke="{ink}" stroke-width="14"/>
      """
    :segment => """
      <rect y="-8" width="46" height="16" rx="4" fill="{ink}" fill-opacity="0.1" stroke="{ink}"/><path d="M32 -4.5 v9 l8 -4.5 z" fill="{ink}"/>
      """
    :flipped => """
      <rect y="-8" width="46" height="16" rx="4" fill="{amber}" fill-opacity="0.1" stroke="{amber}" stroke-dasharray="5 3"/><path d="M14 -4.5 v9 l-8 -4.5 z" fill="{amber}"/>
      """
    :reversed => """
      <path d="M0 0 H46" stroke="{ink}" stroke-width="8"/><path d="M18 -3 l-4 3 l4 3 M25 -3 l-4 3 l4 3 M32 -3 l-4 3 l4 3" fill="none" stroke="#fff" stroke-width="1.5"/>
      """
  }
}

pub fn key(rosters: [Roster], symbols: [Symbol]) -> Section {
  var section = Section { width: 0, height: 0, markup: "" }
  for roster in rosters {
    swatch: Html = """
      <path d="M0 0 H46" stroke="{roster.color}" stroke-width="14"/>
      """
    lines = wrapping.at_spaces(roster.names, roster_width, text => {
      F64(style.text_width(text, style.font_size))
    })

    for at, line in lines {
      section.add_line(if at == 0 { swatch } else { "" }, line)
    }
  }

  for symbol in symbols { section.add_line(symbol.sample(), symbol.meaning) }
  section
}

fn Section.add_line(edit self, sample: Html, text: Str) {
  @markup.add("""
    <g transform="translate(0 {@height + line_height / 2})">{sample}<text x="{text_x}" y="4">{text}</text></g>

    """)
  @width = max(@width, text_x + style.text_width(text, style.font_size))
  @height += line_height
}
