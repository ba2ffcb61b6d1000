#!/usr/bin/env python3
"""Runs --short on a large panel of gene names, some of which end alike. Its map and report have to be those
of the same panel with its segments renamed, except that the map's tooltips keep the full names."""
import random
import re
from collections import Counter

from panels import file_of, segment_of
from program import run

TOOLTIP = re.compile("<title>.*</title>")


def shortened(word, endings):
    """The pass as --short 6 should show it. `endings` counts the segments that end in each way."""
    segment = segment_of(word)
    return word if endings[segment[-6:]] > 1 else "…" + word.removeprefix(segment[:-6])


rng = random.Random(1)
count = 20_000
genes, twins = [[f"TraesCS1{genome}02G{number:06}" for number in range(count)] for genome in "AB"]

# Each variety has a few passes turned, and a few segments swapped for their twins in the B genome.
lists = [list(genes) for _ in range(20)]
for passes in lists[1:]:
    for at in rng.sample(range(count), 200):
        passes[at] = rng.choice([genes[at] + "-", twins[at]])

endings = Counter(segment[-6:] for segment in {segment_of(word) for passes in lists for word in passes})
whole, renamed = file_of(lists), file_of([[shortened(word, endings) for word in passes] for passes in lists])

assert run(whole, "--report", "--short", "6") == run(renamed, "--report"), "the reports differ"

svg = run(whole, "--short", "6")
assert TOOLTIP.sub("", svg) == TOOLTIP.sub("", run(renamed)), "the maps differ"
assert TOOLTIP.findall(svg) == TOOLTIP.findall(run(whole)), "the tooltips differ"
