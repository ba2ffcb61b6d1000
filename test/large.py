#!/usr/bin/env python3
"""Draws large panels with the built program, follows every strand through the parsed SVG, and checks
that none runs along another."""
import bisect
import os
import random
import re
import subprocess
import xml.etree.ElementTree as ElementTree

SVG = "{http://www.w3.org/2000/svg}"


def mutated(passes, rng):
    """Returns the passes with one deletion, inversion, repeat, move or substitution."""
    start = rng.randrange(len(passes))
    end = start + rng.randint(1, 4)
    before, stretch, after = passes[:start], passes[start:end], passes[end:]
    rest = before + after
    target = rng.randrange(len(rest))
    return rng.choice([
        rest,
        before + [(name, not backward) for name, backward in reversed(stretch)] + after,
        before + stretch * 2 + after,
        rest[:target] + stretch + rest[target:],
        before + [(name + "x", backward) for name, backward in stretch] + after,
    ])


def family(variety_count, segment_count, rng):
    lists = [[(f"s{number}", False) for number in range(segment_count)]]
    while len(lists) < variety_count:
        child = rng.choice(lists)
        for _ in range(rng.randrange(10)):
            child = mutated(child, rng)
        lists.append(child)
    return lists


def shuffled(variety_count, segment_count, rng):
    return [
        [(f"s{number}", rng.random() < 0.5) for number in rng.sample(range(segment_count), segment_count)]
        for _ in range(variety_count)
    ]


def read_columns(root):
    """Maps each column's left edge to its boxes."""
    columns = {}
    for group in root.iter(SVG + "g"):
        if group.get("class", "").startswith("segment"):
            rect = group.find(SVG + "rect")
            top = int(rect.get("y"))
            points_left = " l-" in group.find(SVG + "path").get("d")
            box = (top, top + int(rect.get("height")), group.find(SVG + "text").text, points_left)
            columns.setdefault(int(rect.get("x")), []).append(box)
    return columns


def straights(path):
    """Yields each straight piece's command, where it lies across its way, and its start and end."""
    x, y = 0, 0
    for command, text in re.findall(r"([A-Z])([^A-Z]*)", path):
        numbers = [int(word) for word in text.split()]
        if command == "H":
            yield command, y, x, numbers[0]
            x = numbers[0]
        elif command == "V":
            yield command, x, y, numbers[0]
            y = numbers[0]
        else:
            x, y = numbers[-2:]


def follow(path, columns, edges):
    passes = []
    for command, y, start, end in straights(path):
        if command == "H":
            low, high = sorted([start, end])
            crossed = edges[bisect.bisect(edges, low):bisect.bisect(edges, high)]
            travels_left = end < start
            for edge in reversed(crossed) if travels_left else crossed:
                for top, bottom, name, points_left in columns[edge]:
                    if top <= y <= bottom:
                        passes.append((name, travels_left != points_left))
    return passes


def check_apart(lines):
    """Sweeps along each way, noting how far each row or column of pixels has been painted."""
    pieces = sorted(
        (min(start, end), max(start, end), command, across, int(line.get("stroke-width")) // 2)
        for line in lines
        for command, across, start, end in straights(line.get("d"))
        if start != end
    )
    painted = {"H": {}, "V": {}}
    for low, high, command, across, half in pieces:
        for pixel in range(across - half, across + half):
            assert painted[command].get(pixel, low) <= low, f"two {command} pieces at {pixel} overlap from {low}"
            painted[command][pixel] = high


def check(lists):
    text = "".join(
        f"v{number}: {' '.join(name + '-' * backward for name, backward in passes)}\n"
        for number, passes in enumerate(lists)
    )
    run = subprocess.run([os.environ["PROGRAM"]], input=text.encode(), stdout=subprocess.PIPE, check=True)
    root = ElementTree.fromstring(run.stdout)
    columns = read_columns(root)
    edges = sorted(columns)

    strands = [group for group in root.iter(SVG + "g") if group.get("class") == "strand"]
    assert len(strands) == len({tuple(passes) for passes in lists}), "expected a strand for each list"

    lines = [strand.find(SVG + "path[@class='line']") for strand in strands]
    check_apart(lines)

    seen = []
    for strand, line in zip(strands, lines):
        passes = follow(line.get("d"), columns, edges)
        for name in strand.find(SVG + "title").text.split(":")[0].split(", "):
            assert passes == lists[int(name[1:])], f"{name}'s strand doesn't give back its list"
            seen.append(int(name[1:]))
    assert sorted(seen) == list(range(len(lists))), "expected each variety once"


rng = random.Random(1)
check(family(100, 10_000, rng))
check(family(1_000, 100, rng))
check(shuffled(10, 300, rng))
check([[("a", False)] * 10_000, [("a", True)] * 10_001])
