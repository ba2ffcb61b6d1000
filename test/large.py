#!/usr/bin/env python3
"""Draws large panels with the built program, and follows every strand through the parsed SVG."""
import bisect
import os
import random
import re
import subprocess
import xml.etree.ElementTree as ElementTree

SVG = "{http://www.w3.org/2000/svg}"


def mutated(passes, rng):
    """Returns the passes with one deletion, inversion, repeat, move or substitution."""
    start = rng.randrange(len(passes))
    end = start + rng.randint(1, 4)
    before, stretch, after = passes[:start], passes[start:end], passes[end:]
    rest = before + after
    target = rng.randrange(len(rest))
    return rng.choice([
        rest,
        before + [(name, not backward) for name, backward in reversed(stretch)] + after,
        before + stretch * 2 + after,
        rest[:target] + stretch + rest[target:],
        before + [(name + "x", backward) for name, backward in stretch] + after,
    ])


def family(variety_count, segment_count, rng):
    lists = [[(f"s{number}", False) for number in range(segment_count)]]
    while len(lists) < variety_count:
        child = rng.choice(lists)
        for _ in range(rng.randrange(10)):
            child = mutated(child, rng)
        lists.append(child)
    return lists


def shuffled(variety_count, segment_count, rng):
    return [
        [(f"s{number}", rng.random() < 0.5) for number in rng.sample(range(segment_count), segment_count)]
        for _ in range(variety_count)
    ]


def read_columns(root):
    """Maps each column's left edge to its boxes."""
    columns = {}
    for group in root.iter(SVG + "g"):
        if group.get("class", "").startswith("segment"):
            rect = group.find(SVG + "rect")
            top = int(rect.get("y"))
            points_left = " l-" in group.find(SVG + "path").get("d")
            box = (top, top + int(rect.get("height")), group.find(SVG + "text").text, points_left)
            columns.setdefault(int(rect.get("x")), []).append(box)
    return columns


def follow(path, columns, edges):
    passes, x, y = [], 0, 0
    for command, text in re.findall(r"([A-Z])([^A-Z]*)", path):
        numbers = [int(word) for word in text.split()]
        if command == "H":
            low, high = sorted([x, numbers[0]])
            crossed = edges[bisect.bisect(edges, low):bisect.bisect(edges, high)]
            travels_left = numbers[0] < x
            for edge in reversed(crossed) if travels_left else crossed:
                for top, bottom, name, points_left in columns[edge]:
                    if top <= y <= bottom:
                        passes.append((name, travels_left != points_left))
            x = numbers[0]
        elif command == "V":
            y = numbers[0]
        else:
            x, y = numbers[-2:]
    return passes


def check(lists):
    text = "".join(
        f"v{number}: {' '.join(name + '-' * backward for name, backward in passes)}\n"
        for number, passes in enumerate(lists)
    )
    run = subprocess.run([os.environ["PROGRAM"]], input=text.encode(), stdout=subprocess.PIPE, check=True)
    root = ElementTree.fromstring(run.stdout)
    columns = read_columns(root)
    edges = sorted(columns)

    strands = [group for group in root.iter(SVG + "g") if group.get("class") == "strand"]
    assert len(strands) == len({tuple(passes) for passes in lists}), "expected a strand for each list"

    seen = []
    for strand in strands:
        passes = follow(strand.find(SVG + "path[@class='line']").get("d"), columns, edges)
        for name in strand.find(SVG + "title").text.split(":")[0].split(", "):
            assert passes == lists[int(name[1:])], f"{name}'s strand doesn't give back its list"
            seen.append(int(name[1:]))
    assert sorted(seen) == list(range(len(lists))), "expected each variety once"


rng = random.Random(1)
check(family(100, 10_000, rng))
check(family(1_000, 100, rng))
check(shuffled(10, 300, rng))
check([[("a", False)] * 10_000, [("a", True)] * 10_001])
