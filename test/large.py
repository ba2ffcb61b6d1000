#!/usr/bin/env python3
"""Draws large panels with the built program, follows every strand through the parsed SVG from its dot
to its arrowhead, and checks that none grazes a box, runs along another or pinches one on a curve."""
import bisect
import functools
import math
import random
import re
from collections import namedtuple
import xml.etree.ElementTree as ElementTree

from panels import family, file_of, pass_through, segments
from program import run

SVG = "{http://www.w3.org/2000/svg}"

# One command of a path. `numbers` are as they were written.
Piece = namedtuple("Piece", "command from_x from_y to_x to_y numbers")
Line = namedtuple("Line", "width pieces")

# An S-curve from left to right. Its control points are `pull` in from its ends.
Bend = namedtuple("Bend", "y end_y x length pull width")

# A turnaround, mirrored if need be so that its upright is on the right. `x` is the upright's.
Turn = namedtuple("Turn", "top bottom x radius width")


def related(variety_count, segment_count, rng):
    return family(variety_count, segments(segment_count), rng, longest=4, most_changes=9)


def shuffled(variety_count, segment_count, rng):
    return [
        [pass_through(segment, rng.random() < 0.5) for segment in rng.sample(segments(segment_count), segment_count)]
        for _ in range(variety_count)
    ]


def read_columns(root):
    """Returns the left and right edges of the columns, and the boxes in each."""
    columns = {}
    for group in root.iter(SVG + "g"):
        if group.get("class", "").startswith("segment"):
            left, top, width, height = rectangle(group.find(SVG + "rect"))
            points_left = " l-" in group.find(SVG + "path").get("d")
            box = (top, top + height, group.find(SVG + "text").text, points_left)
            columns.setdefault((left, left + width), []).append(box)
    spans = sorted(columns)
    assert all(a[1] < b[0] for a, b in zip(spans, spans[1:])), "two columns overlap"
    return [left for left, _ in spans], [right for _, right in spans], [columns[span] for span in spans]


def rectangle(rect):
    return [int(rect.get(name)) for name in ["x", "y", "width", "height"]]


def read_line(strand):
    path = strand.find(SVG + "path[@class='line']")
    pieces, x, y = [], 0, 0
    for command, text in re.findall(r"([A-Z])([^A-Z]*)", path.get("d")):
        numbers = [int(word) for word in text.split()]
        to_x, to_y = (numbers[0], y) if command == "H" else (x, numbers[0]) if command == "V" else numbers[-2:]
        if command != "M":
            pieces.append(Piece(command, x, y, to_x, to_y, numbers))
        x, y = to_x, to_y
    return Line(int(path.get("stroke-width")), pieces)


def read_key(root):
    """Maps the first name of each entry in the key to the entry's color and names."""
    entries = []
    for row in root[-1]:
        if row[0].tag != SVG + "text":
            entries.append((row[0].get("stroke"), []))
        entries[-1][1].extend(row[-1].text.replace(",", "").split())
    return {names[0]: (color, names) for color, names in entries}


def read_names(strand, line, key):
    """Checks the dot, the arrowhead and the label beyond each, and returns the label's varieties."""
    first, last = line.pieces[0], line.pieces[-1]
    left, top, width, height = rectangle(strand.find(SVG + "rect[@class='start']"))
    assert (left + width / 2, top + height / 2) == (first.from_x, first.from_y), "the dot isn't at the start"
    head = strand.find(SVG + "path[@class='end']").get("d")
    x, y, base, length, _ = map(int, re.findall(r"-?\d+", head))
    assert abs(x - last.to_x) <= 1 and y + base / 2 == last.to_y, "the arrowhead isn't at the end"
    assert length * (last.to_x - last.from_x) > 0, "the arrowhead points back"

    labels = strand.findall(SVG + "text")
    tips = [(first.from_x, first.from_y, first.from_x < first.to_x), (last.to_x, last.to_y, length < 0)]
    for label, (x, y, is_left) in zip(labels, tips, strict=True):
        assert 0 < (int(label.get("x")) - x) * (-1 if is_left else 1) <= 20, "a label isn't beyond its tip"
        assert 0 < int(label.get("y")) - y <= 6 and (label.get("text-anchor") == "end") == is_left
        assert label.text == labels[0].text, "the two labels differ"

    name, _, rest = labels[0].text.partition(" and ")
    if not rest:
        return name.split(", ")
    color, names = key[name]
    assert color == strand.get("fill") and rest == f"{len(names) - 1} more", f"the key is wrong about {name}"
    return names


def check_arrows(strand, line):
    """Walks along the line, and checks that each small arrow is on it and points its way."""
    levels = (piece for piece in line.pieces if piece.command == "H")
    piece = next(levels)
    arrows = strand.findall(SVG + "path")[-2].get("d")
    for arrow in arrows.split("M")[1:]:
        x, top, across, down = map(int, arrow.replace("l", "").split()[:4])
        while piece.from_y != top + down or (piece.from_x < x) == (piece.to_x < x):
            piece = next(levels)
        assert across * (piece.to_x - piece.from_x) > 0, f"the arrow at {x}, {top} points back"


def follow(line, columns):
    """Lists every box that the line's paint touches, and checks that it goes right through each."""
    lefts, rights, stacks = columns
    passes = []
    for piece in line.pieces:
        reach_x, reach_y = (line.width // 2, 0) if piece.command == "V" else (0, line.width // 2)
        left, right = min(piece.from_x, piece.to_x) - reach_x, max(piece.from_x, piece.to_x) + reach_x
        top, bottom = min(piece.from_y, piece.to_y) - reach_y, max(piece.from_y, piece.to_y) + reach_y
        met = range(bisect.bisect_left(rights, left), bisect.bisect_right(lefts, right))
        travels_left = piece.to_x < piece.from_x
        for column in reversed(met) if travels_left else met:
            for box_top, box_bottom, name, points_left in stacks[column]:
                if top <= box_bottom and box_top <= bottom:
                    is_across = piece.command == "H" and left < lefts[column] and rights[column] < right
                    assert is_across and box_top < top and bottom < box_bottom, f"{piece} grazes {name}"
                    passes.append(pass_through(name, travels_left != points_left))
    return passes


def check_apart(lines):
    """Sweeps along each way, noting how far each row or column of pixels has been painted."""
    straights = []
    for line in lines:
        for command, from_x, from_y, to_x, to_y, _ in line.pieces:
            start, end, across = (from_x, to_x, to_y) if command == "H" else (from_y, to_y, to_x)
            if command in "HV" and start != end:
                straights.append((min(start, end), max(start, end), command, across, line.width // 2))

    painted = {"H": {}, "V": {}}
    for low, high, command, across, half in sorted(straights):
        for pixel in range(across - half, across + half):
            assert painted[command].get(pixel, low) <= low, f"two {command} pieces at {pixel} overlap from {low}"
            painted[command][pixel] = high


def read_curves(lines, column_lefts):
    """Returns the bends in each gap, and the turnarounds on each side of each gap."""
    bends, turns = {}, {}
    for width, pieces in lines:
        for at, (command, from_x, from_y, to_x, to_y, numbers) in enumerate(pieces):
            gap = bisect.bisect(column_lefts, from_x)
            if command == "C":
                (x, y), (end_x, end_y) = sorted([(from_x, from_y), (to_x, to_y)])
                pull = abs(numbers[0] - from_x)
                assert numbers[1:4:2] == [from_y, to_y] and numbers[0] - from_x == to_x - numbers[2]
                bends.setdefault(gap, []).append(Bend(y, end_y, x, end_x - x, pull, width))
            elif command == "V":
                corner = pieces[at - 1]
                top, bottom = sorted([corner.from_y, pieces[at + 1].to_y])
                side = 1 if corner.from_x < from_x else -1
                turns.setdefault((gap, side), []).append(Turn(top, bottom, side * from_x, corner.numbers[0], width))
    return bends.values(), turns.values()


def neighbors(curves, ends):
    """Yields the pairs of curves of which the second has both ends beyond the first's, with no such
    curve between them. Any other two either cross, or are kept apart by one that's between."""
    curves = sorted(curves, key=ends)
    far_ends = [ends(curve)[1] for curve in curves]
    next_beyond = dict(zip(sorted(far_ends), sorted(far_ends)[1:]))
    for at, curve in enumerate(curves):
        own, nearest = far_ends[at], math.inf
        for other in range(at + 1, len(curves)):
            if own < far_ends[other] < nearest:
                nearest = far_ends[other]
                yield curve, curves[other]
                if nearest == next_beyond[own]:
                    break


def spot(bend, t):
    """Returns a point of the bend, and the curve's derivative there."""
    rise, u = bend.end_y - bend.y, 1 - t
    x = bend.x + 3 * u * t * (u * bend.pull + t * (bend.length - bend.pull)) + t**3 * bend.length
    y = bend.y + rise * t * t * (3 - 2 * t)
    return x, y, 3 * (u * u + t * t) * bend.pull + 6 * u * t * (bend.length - 2 * bend.pull), 6 * u * t * rise


@functools.cache
def distance_between(upper, lower):
    """The least distance between two center lines. It's negative if the upper one dips below."""
    least, t = math.inf, 0
    for step in range(21):
        x, y, _, _ = spot(upper, step / 20)
        for _ in range(4):  # Slides along the lower curve to the nearest point.
            near_x, near_y, dx, dy = spot(lower, t)
            t = min(max(t + ((x - near_x) * dx + (y - near_y) * dy) / (dx * dx + dy * dy), 0), 1)
        near_x, near_y, dx, dy = spot(lower, t)

        # This is measured square to the lower line, which goes on level beyond its ends.
        least = min(least, ((near_y - y) * dx - (near_x - x) * dy) / math.hypot(dx, dy))
    return least


def are_plainly_apart(upper, lower, reach):
    """A quick test, by the heights that they span and by how steep they can be."""
    if max(upper.y, upper.end_y) + reach <= min(lower.y, lower.end_y):
        return True
    if (upper.length, upper.pull) != (lower.length, lower.pull) or 3 * upper.pull < upper.length:
        return False
    slope = (lower.end_y - lower.y) / (lower.length - lower.pull)  # It's steepest in the middle.
    height = min(lower.y - upper.y, lower.end_y - upper.end_y) - max(slope * (lower.x - upper.x), 0)
    return height >= reach * math.hypot(1, slope)


def room_inside(outer, inner):
    """The least distance from an inner turnaround's corners out to an outer one's center line."""
    least = math.inf
    for angle in [step * math.pi / 16 for step in range(9)]:
        x = inner.x - inner.radius * (1 - math.cos(angle))
        inset = inner.radius * (1 - math.sin(angle))
        for margin in [inner.top - outer.top, outer.bottom - inner.bottom]:
            across, along = outer.radius - (outer.x - x), outer.radius - (margin + inset)
            beyond = math.hypot(across, along) if min(across, along) > 0 else max(across, along)
            least = min(least, outer.radius - beyond)
    return least


def check_curves(lines, column_lefts):
    """Checks that two curves' paint only meets if they cross."""
    bends, turns = read_curves(lines, column_lefts)
    for gap in bends:
        for upper, lower in neighbors(gap, lambda bend: (bend.y, bend.end_y)):
            reach = (upper.width + lower.width) / 2
            if not are_plainly_apart(upper, lower, reach):
                # Many pairs have the same shape, so they're moved to one place for the cache.
                moved = [
                    bend._replace(x=bend.x - upper.x, y=bend.y - upper.y, end_y=bend.end_y - upper.y)
                    for bend in [upper, lower]
                ]
                assert distance_between(*moved) >= reach, f"{upper} pinches {lower}"
    for side in turns:
        for outer, inner in neighbors(side, lambda turn: (turn.top, -turn.bottom)):
            assert room_inside(outer, inner) >= (outer.width + inner.width) / 2, f"{outer} pinches {inner}"


def check(lists):
    root = ElementTree.fromstring(run(file_of(lists)))
    columns, key = read_columns(root), read_key(root)

    strands = [group for group in root.iter(SVG + "g") if group.get("class") == "strand"]
    assert len(strands) == len({tuple(passes) for passes in lists}), "expected a strand for each list"

    lines = [read_line(strand) for strand in strands]
    check_apart(lines)
    check_curves(lines, columns[0])

    seen = []
    for strand, line in zip(strands, lines):
        check_arrows(strand, line)
        passes = follow(line, columns)
        names = read_names(strand, line, key)
        assert strand.find(SVG + "title").text.split(":")[0].split(", ") == names, "the tooltip differs"
        for name in names:
            assert passes == lists[int(name[1:])], f"{name}'s strand doesn't give back its list"
            seen.append(int(name[1:]))
    assert sorted(seen) == list(range(len(lists))), "expected each variety once"


rng = random.Random(1)
check(related(100, 10_000, rng))
check(related(1_000, 100, rng))
check(shuffled(10, 300, rng))
check([passes for passes in related(100, 100, rng) for _ in range(rng.choice([1, 1, 1, 14, 18, 300]))])
check([["a"] * 10_000, ["a-"] * 10_001])
