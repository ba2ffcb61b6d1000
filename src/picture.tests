// These tests look at the finished SVG, and know nothing of the plan behind it.
import random
import ./collisions { covered_tips, overlaps, pinches }
import ./reader { Line, Pane, after, attribute, between, follow, lines, number, panes }
import ./samples { SmallPanel, list_of, segment_of }

fn svg_of(text: Str, short: Kept? = none) -> Text { draw(panel.parse(text), "Title", short).xml() }

// Expects that each variety's strand has clear tips, gives back its line of the file, and only
// touches another where they cross.
fn expect_readable(file: Str) {
  svg = svg_of(file)
  (drawn, boxes) = (lines(svg), panes(svg))
  expect overlaps(drawn) == []
  expect pinches(drawn) == []
  expect covered_tips(drawn, boxes) == []

  read_back = drawn.flat_map(line => {
    list = follow(line, boxes)
    line.names.map(name => "{name}: {list}")
  })

  expect read_back.sorted().join("\n") == file.lines().sorted().join("\n")
}

test "every strand can be followed through a small panel" (small: SmallPanel) {
  expect_readable(small.file())
}

test "there's one strand for each list, and it's thick only if it's shared" (
  small: SmallPanel,
  copies: u8,
) {
  lists = small.lists()
  doubled = lists + lists.first_items(copies % 4)
  drawn = lines(svg_of(samples.file(doubled)))
  expect drawn.size == Set.of(lists).size
  for line in drawn { expect (line.width > 8) == (line.names.size > 1) }
}

test "a box is flipped exactly when most passes run backward" (small: SmallPanel) {
  for box in panes(svg_of(small.file())) {
    passes = small.lists().flat_map(words => words.filter(word => segment_of(word) == box.name))
    expect box.points_left == (2 * passes.count(word => word.ends_with("-")) > passes.size)
  }
}

// The strand of the first list, which has one more variety than all of its rivals together. The
// lists are in any order in the file.
fn majority_line(list: [Text], rivals: [List<Text>], edit rng: random.Rng) -> (Line, List<Pane>) {
  var groups = rivals.map(words => (rng.between(1, 5), words))
  groups.push((groups.sum(group => group.0) + 1, list))
  rng.shuffle(edit groups)
  svg = svg_of(samples.with_copies(groups))
  (lines(svg).max_by(line => line.names.size) else panic("a map has a strand"), panes(svg))
}

test "if no variety has a repeat, the majority's strand runs straight through" (seed: u64) {
  var rng = random.new(seed)
  list = samples.any_list(edit rng)
  rivals = List.filled_by(rng.between(1, 8), _ => {
    samples.without_repeats(samples.any_conflicting_list(list, edit rng))
  })

  (line, boxes) = majority_line(list, rivals, edit rng)
  expect follow(line, boxes) == list.join(" ") and line.never_goes_left()
}

test "other varieties' repeats only send it left by flipping a segment against it" (seed: u64) {
  var rng = random.new(seed)
  list = samples.any_list(edit rng)
  rivals = List.filled_by(rng.between(1, 8), _ => samples.any_conflicting_list(list, edit rng))
  (line, boxes) = majority_line(list, rivals, edit rng)
  is_outvoted = boxes.any(box => list.has(if box.points_left { box.name } else { "{box.name}-" }))
  expect follow(line, boxes) == list.join(" ") and line.never_goes_left() == not is_outvoted
}

test "one variety's repeats can keep a segment from flipping, so that the majority turns around" {
  svg = svg_of("x: A B A B\ny: A- B\nz: A- B")
  expect not panes(svg).any(box => box.points_left)
  expect lines(svg).filter(line => line.names == ["y", "z"]).map(line => line.turns_around())
    == [true]
}

test "if one order suits all the varieties, no strand turns around" (seed: u64) {
  var rng = random.new(seed), groups = List<(Int, List<Text>)>()
  hidden = samples.any_list(edit rng)
  for _ in 0..rng.between(2, 20) {
    // A list from the other end is outnumbered, so that it decides no flip.
    (words, count) = (samples.thinned(hidden, edit rng), rng.between(1, 4))
    groups.push((count, words))
    if rng.below(4) == 0 { groups.push((count - 1, samples.turned(words))) }
  }

  rng.shuffle(edit groups)
  expect not lines(svg_of(samples.with_copies(groups))).any(line => line.turns_around())
}

test "strands that have lost the same end lie side by side" {
  lost_end = "ref: A B C D E\np: A C D\nq: A B D\nx: A B- C D E\ny: A B C- D E"
  lost_start = "ref: E D C B A\np: D C A\nq: D B A\nx: E D C B- A\ny: E D C- B A"
  svg = svg_of(each(lost_end, lost_start))
  box = panes(svg).first_where(pane => pane.name == "D") else panic("D has a box")
  through = lines(svg).sorted_by(line => {
    line.pieces.first_where(piece => piece.area(line.width).meets(box.area))?.to_y
      else panic("all have D")
  })

  names = through.map(line => copy line.names[0]).join(" ")
  expect names.contains("p q") or names.contains("q p")
}

fn tooltips(svg: Str) -> List<Text> {
  svg.split_text("<title>")[1..].map(rest => "{rest.cut('<').0}")
}

test "pointing at a strand shows its names and its list" (small: SmallPanel) {
  svg = svg_of(small.file())
  expect tooltips(svg)
    == lines(svg).map(line => "{line.names.join(", ")}: {follow(line, panes(svg))}")
}

const crowded_panels = embed "../test/crowded/"

test "every strand can be followed through the saved crowded panels" {
  (_, file) = crowded_panels[each(0..crowded_panels.size)]
  expect_readable(file.utf8() else panic("a panel is text"))
}

test "keeping strands apart adds at most 5% to the size of a crowded map" {
  // The width and height of each map if strands may overlap. They change with the layout. To get
  // them again, make Bends.length in geometry.stet return `gentle` for a moment, run `stet build`,
  // and read the first line of the SVG that tmp/main prints for each file in test/crowded/.
  tightest = [(3420, 584), (3111, 627), (1841, 772), (21496, 1590), (80671, 3400)]
  at = each(0..tightest.size)
  svg = svg_of(crowded_panels[at].1.utf8() else panic("a panel is text"))
  expect 100 * attribute(svg, "width") <= 105 * tightest[at].0
  expect 100 * attribute(svg, "height") <= 105 * tightest[at].1
}

test "every strand can be followed through a crowded panel of related varieties" (seed: u64) {
  expect_readable(samples.family(seed))
}

test "a wide turnaround doesn't cut the corner of a tight one inside it" {
  expect pinches(lines(svg_of("x: A A A- A A- A\ny: A A-"))) == []
}

test "deeply nested turnarounds only touch if they cross" (seed: u64) {
  expect_readable(samples.tangle(seed))
}

test "a thin strand stays clear of a very thick one that bends beside it" {
  file = samples.with_copies([
    (500, list_of("A B C D")),
    (500, list_of("A B C- D E")),
    (500, list_of("C- E-")),
    (1, list_of("A B C D E")),
  ])

  expect pinches(lines(svg_of(file))) == []
}

test "two thick strands stay apart as they climb over a stack of boxes" {
  file = samples.with_copies([
    (14, list_of("A C D")),
    (18, list_of("A C E")),
    (2, list_of("A B B C D")),
    (15, list_of("A Y C E")),
  ])

  expect pinches(lines(svg_of(file))) == []
}

test "strands of any thickness only touch on a bend if they cross" (seed: u64) {
  expect_readable(samples.lopsided_family(seed))
}

fn translation(tag: Str) -> List<Int> {
  between(tag, "translate(", ")").words().map(word => number(word))
}

test "everything is on the page" (small: SmallPanel) {
  svg = svg_of(small.file())
  (before_map, map) = (svg.cut_text("<g class=\"map\"").0, after(svg, "<g class=\"map\""))
  section = translation(before_map.split_text("<g ").last() else panic("the map is in a section"))
  shift = [section[0] + translation(map)[0], section[1] + translation(map)[1]]
  painted =
    lines(svg).flat_map(line => line.tips + line.pieces.map(piece => piece.area(line.width)))
  for area in painted + panes(svg).map(box => box.area) {
    expect 0 < area.left + shift[0] and area.right + shift[0] < attribute(svg, "width")
    expect 0 < area.top + shift[1] and area.bottom + shift[1] < attribute(svg, "height")
  }
}

// The numbers are the texts' widths as Chromium shows them, in bold Liberation Sans.
test "names and a title in wide letters have their room" {
  title = "ШИРОКИЕ ЖЁЛТЫЕ ЮЖНЫЕ ПШЕНИЦЫ"
  svg = draw(panel.parse("a: tel ШЖЩЮШЖЩЮШЖЩЮШ end\nЮЖНЫЙ ЩИТ: tel ÆŒÆŒÆŒÆŒÆŒÆŒ end"), title).xml()
  for (name, width) in [("ШЖЩЮШЖЩЮШЖЩЮШ", 155), ("ÆŒÆŒÆŒÆŒÆŒÆŒ", 144)] {
    box = panes(svg).first_where(pane => pane.name == name) else panic("each has a box")
    expect box.area.left + 8 + width < box.area.right - 15  // That's where the arrow starts.
  }

  expect style.text_width("ЮЖНЫЙ ЩИТ", font_size) >= 84 and legend.heading(title, "").width >= 367
}

test "names can't add markup" {
  svg = svg_of("<b>&\"x\": </text><script> A")
  expect not svg.contains("<script") and not svg.contains("<b>")
  expect svg.contains("&lt;/text&gt;&lt;script&gt;")
}

test "a long list of names is cut short at the strand's tips, and given in full in the key" {
  svg = svg_of("Golden Promise: A\nMaris Otter: A\nMorex: A\nIgri: B\nBarke: B")
  expect svg.contains(">Golden Promise and 2 more<") and svg.contains(">Igri, Barke<")
  expect svg.contains(">Golden Promise, Maris Otter, Morex</text>")
}

test "the heading counts what's drawn, and the key explains only that" {
  plain = svg_of("x: A")
  expect plain.contains(">1 variety on 1 strand, through 1 segment<")
  expect Symbol.all.filter(symbol => plain.contains(symbol.meaning.first_bytes(15)))
    == [:strand, :segment]

  busy = svg_of("x: A B-\ny: A B-\nz: A B")
  expect busy.contains(">3 varieties on 2 strands, through 2 segments<")
  expect Symbol.all.all(symbol => busy.contains(symbol.meaning.first_bytes(15)))
}

fn without_tooltips(svg: Str) -> Text {
  svg.lines().filter(line => not line.starts_with("<title>")).join("\n")
}

test "shortening draws the map that the short names would, with the full names in its tooltips" (
  small: SmallPanel,
) {
  (file, renamed) = samples.with_long_names(small.lists())
  svg = svg_of(file, short: 2)
  expect without_tooltips(svg) == without_tooltips(svg_of(renamed))
  expect tooltips(svg) == tooltips(svg_of(file))
}

test "strands through segments that end alike still give back different lists" {
  svg = svg_of("x: Traes1A100 Traes1A200\ny: Traes1B100 Traes1A200-", short: 3)
  expect lines(svg).map(line => follow(line, panes(svg))).sorted()
    == ["Traes1A100 …200", "Traes1B100 …200-"]
}

const wheat: [u8] = embed "../examples/wheat.txt"
const wheat_map: [u8] = embed "../examples/wheat.svg"

// After a change to the look, draw it again with the README's command, and look at it.
test "the README's picture is what the program draws" {
  expect draw(panel.parse(wheat), "Twelve wheat varieties").xml().bytes == wheat_map
}
