#!/usr/bin/env python3
"""Draws large panels with the built program, follows every strand through the parsed SVG from its dot
to its arrowhead, and checks that none grazes a box, runs along another or pinches one on a curve."""
import random
import xml.etree.ElementTree as ElementTree

from collisions import check_apart, check_curves
from map_reader import SVG, check_arrows, follow, read_columns, read_key, read_line, read_names
from panels import family, file_of, pass_through, segments
from program import run


def related(variety_count, segment_count, rng):
    return family(variety_count, segments(segment_count), rng, longest=4, most_changes=9)


def shuffled(variety_count, segment_count, rng):
    return [
        [pass_through(segment, rng.random() < 0.5) for segment in rng.sample(segments(segment_count), segment_count)]
        for _ in range(variety_count)
    ]


def check(lists):
    root = ElementTree.fromstring(run(file_of(lists)))
    columns, key = read_columns(root), read_key(root)

    strands = [group for group in root.iter(SVG + "g") if group.get("class") == "strand"]
    assert len(strands) == len({tuple(passes) for passes in lists}), "expected a strand for each list"

    lines = [read_line(strand) for strand in strands]
    check_apart(lines)
    check_curves(lines, columns[0])

    seen = []
    for strand, line in zip(strands, lines):
        check_arrows(strand, line)
        passes = follow(line, columns)
        names = read_names(strand, line, key)
        assert strand.find(SVG + "title").text.split(":")[0].split(", ") == names, "the tooltip differs"
        for name in names:
            assert passes == lists[int(name[1:])], f"{name}'s strand doesn't give back its list"
            seen.append(int(name[1:]))
    assert sorted(seen) == list(range(len(lists))), "expected each variety once"


rng = random.Random(1)
check(related(100, 10_000, rng))
check(related(1_000, 100, rng))
check(shuffled(10, 300, rng))
check([passes for passes in related(100, 100, rng) for _ in range(rng.choice([1, 1, 1, 14, 18, 300]))])
check([["B", "A", "B", "D"]] * 60 + [["A-", "B", "C", "C"]] * 15)  # Its strands are thicker than their bends are tall.
check([["a"] * 10_000, ["a-"] * 10_001])
