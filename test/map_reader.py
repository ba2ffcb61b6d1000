"""Reads a map's SVG as a person would, from its shapes and its text. Reading fails wherever the map is unclear."""
import bisect
import re
from collections import namedtuple

from panels import pass_through

SVG = "{http://www.w3.org/2000/svg}"

# One command of a path. `numbers` are as they were written.
Piece = namedtuple("Piece", "command from_x from_y to_x to_y numbers")
Line = namedtuple("Line", "width pieces")


def read_columns(root):
    """Returns the left and right edges of the columns, and the boxes in each."""
    columns = {}
    for group in root.iter(SVG + "g"):
        if group.get("class", "").startswith("segment"):
            left, top, width, height = rectangle(group.find(SVG + "rect"))
            points_left = " l-" in group.find(SVG + "path").get("d")
            box = (top, top + height, group.find(SVG + "text").text, points_left)
            columns.setdefault((left, left + width), []).append(box)
    spans = sorted(columns)
    assert all(a[1] < b[0] for a, b in zip(spans, spans[1:])), "two columns overlap"
    return [left for left, _ in spans], [right for _, right in spans], [columns[span] for span in spans]


def rectangle(rect):
    return [int(rect.get(name)) for name in ["x", "y", "width", "height"]]


def read_line(strand):
    path = strand.find(SVG + "path[@class='line']")
    pieces, x, y = [], 0, 0
    for command, text in re.findall(r"([A-Z])([^A-Z]*)", path.get("d")):
        numbers = [int(word) for word in text.split()]
        to_x, to_y = (numbers[0], y) if command == "H" else (x, numbers[0]) if command == "V" else numbers[-2:]
        if command != "M":
            pieces.append(Piece(command, x, y, to_x, to_y, numbers))
        x, y = to_x, to_y
    return Line(int(path.get("stroke-width")), pieces)


def read_key(root):
    """Maps the first name of each entry in the key to the entry's color and names."""
    entries = []
    for row in root[-1]:
        if row[0].tag != SVG + "text":
            entries.append((row[0].get("stroke"), []))
        entries[-1][1].extend(row[-1].text.replace(",", "").split())
    return {names[0]: (color, names) for color, names in entries}


def read_names(strand, line, key):
    """Checks the dot, the arrowhead and the label beyond each, and returns the label's varieties."""
    first, last = line.pieces[0], line.pieces[-1]
    left, top, width, height = rectangle(strand.find(SVG + "rect[@class='start']"))
    assert (left + width / 2, top + height / 2) == (first.from_x, first.from_y), "the dot isn't at the start"
    head = strand.find(SVG + "path[@class='end']").get("d")
    x, y, base, length, _ = map(int, re.findall(r"-?\d+", head))
    assert abs(x - last.to_x) <= 1 and y + base / 2 == last.to_y, "the arrowhead isn't at the end"
    assert length * (last.to_x - last.from_x) > 0, "the arrowhead points back"

    labels = strand.findall(SVG + "text")
    tips = [(first.from_x, first.from_y, first.from_x < first.to_x), (last.to_x, last.to_y, length < 0)]
    for label, (x, y, is_left) in zip(labels, tips, strict=True):
        assert 0 < (int(label.get("x")) - x) * (-1 if is_left else 1) <= 20, "a label isn't beyond its tip"
        assert 0 < int(label.get("y")) - y <= 6 and (label.get("text-anchor") == "end") == is_left
        assert label.text == labels[0].text, "the two labels differ"

    name, _, rest = labels[0].text.partition(" and ")
    if not rest:
        return name.split(", ")
    color, names = key[name]
    assert color == strand.get("fill") and rest == f"{len(names) - 1} more", f"the key is wrong about {name}"
    return names


def check_arrows(strand, line):
    """Walks along the line, and checks that each small arrow is on it and points its way."""
    levels = (piece for piece in line.pieces if piece.command == "H")
    piece = next(levels)
    arrows = strand.findall(SVG + "path")[-2].get("d")
    for arrow in arrows.split("M")[1:]:
        x, top, across, down = map(int, arrow.replace("l", "").split()[:4])
        while piece.from_y != top + down or (piece.from_x < x) == (piece.to_x < x):
            piece = next(levels)
        assert across * (piece.to_x - piece.from_x) > 0, f"the arrow at {x}, {top} points back"


def follow(line, columns):
    """Lists every box that the line's paint touches, and checks that it goes right through each."""
    lefts, rights, stacks = columns
    passes = []
    for piece in line.pieces:
        reach_x, reach_y = (line.width // 2, 0) if piece.command == "V" else (0, line.width // 2)
        left, right = min(piece.from_x, piece.to_x) - reach_x, max(piece.from_x, piece.to_x) + reach_x
        top, bottom = min(piece.from_y, piece.to_y) - reach_y, max(piece.from_y, piece.to_y) + reach_y
        met = range(bisect.bisect_left(rights, left), bisect.bisect_right(lefts, right))
        travels_left = piece.to_x < piece.from_x
        for column in reversed(met) if travels_left else met:
            for box_top, box_bottom, name, points_left in stacks[column]:
                if top <= box_bottom and box_top <= bottom:
                    is_across = piece.command == "H" and left < lefts[column] and rights[column] < right
                    assert is_across and box_top < top and bottom < box_bottom, f"{piece} grazes {name}"
                    passes.append(pass_through(name, travels_left != points_left))
    return passes
