// Draws the map as SVG.
import markup
import ./geometry { Column, Geometry, Mark, Outline }
import ./lanes { Extent }
import ./legend { Roster, Section, Symbol }
import ./panel { Panel }
import ./plan { Plan }
import ./shortening { Kept }
import ./strands { Strand }
import ./style { font_size }

const margin = 24
const min_box_width = 48
const label_offset = 14  // From a strand's tip to its label, past the dot or the arrowhead.
const max_label_width = 170
const casing = 2  // The white edge that shows which strand is on top at a crossing.

// From left to right, a box has its name and then its arrow. Its column leaves room for these.
const name_inset = 8       // From the box's left edge to the name.
const arrow_clearance = 7  // The least room between the name and the arrow.
const arrow_inset = 15     // From the arrow's base to the edge that it points at.
const arrow_length = 8
const room_beside_name = name_inset + arrow_clearance + arrow_inset

// A flipped box has its arrow first, and its name 5 pixels after that. It needs no more room.
const flipped_name_inset = arrow_inset + 5

pub fn draw(described: Panel, title: Str, short: Kept? = none) -> Html {
  made = plan.make(described)
  sections = [
    legend.heading(title, summary(described, made)),
    draw_map(described, made, shortening.shown_names(described.segment_names, short)),
    legend.key(rosters(made), Symbol.all.filter(symbol => is_used(symbol, made))),
  ]

  var placed = List<Html>(), width = 0, height = margin
  for section in sections {
    placed.push("""
      <g transform="translate({margin} {height})">
      {section.markup}</g>

      """)
    width = max(width, section.width + 2 * margin)
    height += section.height + margin
  }

  """
    <svg xmlns="http://www.w3.org/2000/svg" width="{width}" height="{height}" viewBox="0 0 {width} {height}" font-family="Helvetica, Arial, sans-serif" font-size="{font_size}" fill="#222b36">
    <rect width="{width}" height="{height}" fill="#fff"/>
    {placed}</svg>

    """
}

fn summary(described: Panel, made: Plan) -> Text {
  varieties = described.varieties.size.with_noun("variety", "varieties")
  segments = described.segment_names.size.with_noun("segment", "segments")
  "{varieties} on {made.strands.size.with_noun("strand", "strands")}, through {segments}"
}

fn rosters(made: Plan) -> List<Roster> {
  var found = List<Roster>()
  for index, strand in made.strands {
    if label(strand) != names(strand) {
      found.push(Roster { color: style.color(index), names: names(strand) })
    }
  }

  found
}

fn is_used(symbol: Symbol, made: Plan) -> Bool {
  match symbol {
    :strand | :segment => true
    :shared => made.strands.any(strand => strand.varieties.size > 1)
    :flipped => made.is_flipped.has(true)
    :reversed => made.tracks.any(track => track.runs.any(run => run.is_reversed_pass()))
  }
}

// `shown` has the name on each segment's box.
fn draw_map(described: Panel, made: Plan, shown: [Text]) -> Section {
  labels = made.strands.map(strand => label(strand))
  label_widths = labels.map(text => style.text_width(text, font_size) + label_offset + 4)
  spread = geometry.spread(made, column_widths(shown, made), label_widths)

  drawn = List.filled_by(made.strands.size, index => {
    strand = made.strands[index]
    tooltip = "{names(strand)}: {panel.spell(strand.passes, described.segment_names)}"
    width = made.tracks[index].width
    draw_strand(spread.outlines[index], width, style.color(index), labels[index], tooltip)
  })

  boxes = List.filled_by(described.segment_names.size, segment => {
    column = spread.columns[made.columns[segment]]
    draw_segment(shown[segment], made.is_flipped[segment], column, made.heights.boxes[segment])
  })

  extent = vertical_extent(made)
  Section {
    width: spread.width,
    height: extent.bottom - extent.top,
    markup: """
      <g class="map" transform="translate(0 {-extent.top})" font-weight="bold">
      {drawn}{boxes}</g>

      """,
  }
}

fn names(strand: Strand) -> Text {
  strand.varieties.map(variety => copy variety.name).join(", ")
}

fn label(strand: Strand) -> Text {
  everyone = names(strand)
  if strand.varieties.size == 1 or style.text_width(everyone, font_size) <= max_label_width {
    return everyone
  }

  "{strand.varieties[0].name} and {strand.varieties.size - 1} more"
}

fn column_widths(shown: [Text], made: Plan) -> List<Int> {
  var widths = List.filled(made.column_count, min_box_width)
  for segment, column in made.columns {
    needed = style.text_width(shown[segment], font_size) + room_beside_name
    widths[column] = max(widths[column], needed.round_up(2))
  }

  widths
}

fn vertical_extent(made: Plan) -> Extent {
  var extents = copy made.heights.boxes
  for index, track in made.tracks {
    for level in made.heights.levels[index] {
      extents.push(Extent { top: level - track.width / 2, bottom: level + track.width / 2 })
    }
  }

  var whole = extents[0]
  for extent in extents {
    whole = Extent { top: min(whole.top, extent.top), bottom: max(whole.bottom, extent.bottom) }
  }

  whole
}

// The box is a tinted pane over the strands. Its arrow points the way that the segment reads
// forward.
fn draw_segment(name: Str, is_flipped: Bool, column: Column, box: Extent) -> Html {
  (class, ink) = if is_flipped {
    ("segment flipped", style.flipped_ink)
  } else {
    ("segment", style.segment_ink)
  }

  dashes = if is_flipped { "5 3" } else { "none" }
  (text_x, arrow_x, to_point) = if is_flipped {
    (column.left + flipped_name_inset, column.left + arrow_inset, -arrow_length)
  } else {
    (column.left + name_inset, column.right - arrow_inset, arrow_length)
  }

  arrow = "M{arrow_x} {box.top + 7} v9 l{to_point} -4.5 z"
  """
    <g class="{class}">
    <rect x="{column.left}" y="{box.top}" width="{column.right - column.left}" height="{box.bottom - box.top}" rx="6" fill="{ink}" fill-opacity="0.1" stroke="{ink}" stroke-width="1.25" stroke-dasharray="{dashes}" pointer-events="none"/>
    <path class="forward" d="{arrow}" fill="{ink}"/>
    <text x="{text_x}" y="{box.top + 16}">{name}</text>
    </g>

    """
}

fn draw_strand(outline: Outline, width: Int, color: Str, label: Str, tooltip: Str) -> Html {
  path = outline.path()
  (start, end) = (outline.start, outline.end)
  arrows = outline.marks.map(mark => chevron(mark)).join(" ")
  """
    <g class="strand" fill="{color}">
    <title>{tooltip}</title>
    <path d="{path}" fill="none" stroke="#fff" stroke-width="{width + 2 * casing}"/>
    <path class="line" d="{path}" fill="none" stroke="{color}" stroke-width="{width}"/>
    {draw_bridges(outline, width, color)}<path d="{arrows}" fill="none" stroke="#fff" stroke-width="1.5"/>
    <rect class="start" x="{start.at.x - 6}" y="{start.at.y - width / 2 - 2}" width="12" height="{width + 4}" rx="6"/>
    <path class="end" d="{arrowhead(end, width)}"/>
    {draw_label(label, Mark { ..start, heading: start.heading.opposite })}{draw_label(label, end)}
    </g>

    """
}

// A strand that turns around can cross itself. Drawing its curves again shows which part is on top.
fn draw_bridges(outline: Outline, width: Int, color: Str) -> List<Html> {
  var bridges = List<Html>()
  if outline.turns().is_empty() { return bridges }

  for step in outline.steps {
    Mark { at, heading } = step.start()
    onward = if step is :turn(_) { heading.opposite } else { heading }

    // The color starts and ends a pixel beyond the casing, which hides the seams.
    bridges.push("""
      <path d="M{at.x} {at.y} {step.path()}" fill="none" stroke="#fff" stroke-width="{width + 2 * casing}"/>
      <path d="M{at.x - heading.sign} {at.y} H{at.x} {step.path()} h{onward.sign}" fill="none" stroke="{color}" stroke-width="{width}"/>

      """)
  }

  bridges
}

fn chevron(mark: Mark) -> Text {
  step = 4 * mark.heading.sign
  "M{mark.at.x - step / 2} {mark.at.y - 3} l{step} 3 l{-step} 3"
}

fn arrowhead(tip: Mark, width: Int) -> Text {
  half = width / 2 + 3
  "M{tip.at.x - tip.heading.sign} {tip.at.y - half} v{2 * half} l{12 * tip.heading.sign} {-half} z"
}

// Writes the label beyond the tip, in the direction of its heading.
fn draw_label(label: Str, tip: Mark) -> Html {
  x = tip.at.x + tip.heading.sign * label_offset
  anchor = if tip.heading is :right { "start" } else { "end" }
  """
    <text x="{x}" y="{tip.at.y + 4}" text-anchor="{anchor}">{label}</text>
    """
}
